#   name shade boxes  servers, from head to tail
lot A    ivory 40     on s1 s2
lot B    ivory 25     on s3 s1
lot C    ivory 12     on s2 s4
lot D    slate 30     on s4 s3

order kitchen ivory A:10 B:5
order cellar  slate D:30
order terrace ivory A:5 C:20 at 3000                 # C is short, so A keeps its boxes
order stairs  ivory A:1 D:1  at 3000                 # D doesn't match
order hall    ivory B:3      at 3000 confirmed 9000  # the porch takes from B meanwhile
order porch   ivory B:5 C:2  at 6000

fail s1 at 50    # in the middle of the kitchen's chain
fail s4 at 6040  # at the end of the porch's
