# Lash and Brow Appointments

A library for a salon's Go booking service. It finds appointment times for several treatments in one
visit.
