# Service health models

An HTTP service that works out the health of business services from reports on their machines. See SPEC.md.
