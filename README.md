# Redirect Table Staging

An HTTP service that checks bulk website redirects against those already live. SPEC.md describes it.
