# Chemistry Computing Proposal Review

An HTTP service that tests chemists' requests for supercomputer time against their own benchmarks,
before technical staff and a science panel may approve them.
