# Mounting job queue

A TCP server that hands rack-mounting jobs to technicians' handhelds.
