# Ambulance relief call order

A library that a staffing desk's Go program calls to rank the ways to cover a vacant shift.
