// Ranks the ways to cover a vacant ambulance shift, and explains each person's place.
