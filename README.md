# Bus Topology Delay Checker

An HTTP service that checks cabling plans for a hot-plug bus. SPEC.md says what it's for.
