# Sentences With One New Word

An HTTP service for a Samoan course, on Postgres. SPEC.md says what it's for.
