# Who Farms the Land

A census service that follows fields through leases, subleases and sharecropping, so that each piece is counted once, under the household that works it. It's an HTTP API on Postgres, written in Stet.
