# Trailer Warming Explainer

A TCP server that collects readings from refrigerated trailers. SPEC.md says what it's for.
