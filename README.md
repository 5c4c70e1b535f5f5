# Flood gauges
An HTTP service that tells river gauges how often to report. See SPEC.md and NOTES.md.
