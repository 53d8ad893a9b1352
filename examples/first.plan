lot A ivory 40 on s1 s2
lot B ivory 25 on s2 s3

order kitchen ivory A:10 B:5
order terrace ivory A:5 B:30 at 3000
order hall    ivory B:3 at 3000 confirmed 9000
order porch   ivory B:5 at 6000

fail s1 at 50
