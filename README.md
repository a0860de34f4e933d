# Shed Event Audit

An HTTP service on Postgres that stores under-frequency events, grades each stage of load shedding, and serves compliance reports.
