lot A ivory 10 on s1 s2
lot B ivory 10 on s2 s3

order bath  ivory A:4 at 1000 until 5000                 # it's answered in good time
order hall  ivory A:3 B:2 confirmed 6000 until 5000      # the quote lapses before it's confirmed
order porch ivory A:2 confirmed 7000 tries 5 until 7001  # it's outdated, with no time to try again
order den   ivory B:8 confirmed 8000 until 8001          # its try is placed in time, and commits
