# Pooled purchase requests

An HTTP service on Postgres that combines departments' small requests into supplier orders by the
case, and traces deliveries back to the people who asked.
