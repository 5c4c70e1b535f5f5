
967351823 5704 18 2 4471
