
3247033786 9577 32 2 4550
