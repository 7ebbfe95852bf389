# Stock on the Night It Burned

An HTTP service, on Postgres, that reconstructs a family shop's stock at the moment of a fire.
