# Core Sampling Round

An HTTP service that shares out irreplaceable drill core among researchers. See SPEC.md.
