# Twenty Days to Shoot

An HTTP service for a production game, in which trainee producers reorder a film's scenes around
weather, daylight and actors who must be paid while they wait. SPEC.md describes it.
