lot A ivory 10 on s1 s2
lot B ivory 30 on s2 s3
lot C ivory 8  on s3 s1

order bath    ivory A:5 B:1 at 1000
order hall    ivory 7 confirmed 2000            # C is the smallest lot that has enough
order porch   ivory 9 confirmed 3000 tries 2    # it chooses A, which the bath outdates, and then B
order terrace ivory 24 at 4000                  # no lot has enough, so it takes from two
order yard    ivory 40 at 5000
