# Outage attribution

An HTTP service on Postgres that traces each customer's downtime to the devices that caused it.
