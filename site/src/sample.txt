The Marsh Is Moving
For three hundred years the sea wall at Orwick has marked the
line between farmland and tide. It was never a straight line, and
it was never finished: each generation of harbour commission-
ers has patched it, raised it and argued about the bill.1 This re-
port sets out what a year of measurement has taught us, and
why we now think that a long-term plan must let the water in.
What we measured
Volunteers read forty sediment pins on every spring tide between
March and November. Where the marsh is open to the creek, sedi-
ment settled at nine millimetres a year, which is comfortably faster
1 The earliest bill that survives, from 1721, is for two hundred bun-
dles of brushwood and a barrel of ale.
1
Orwick Estuary Trust · Annual Survey
than the sea is rising. Behind the wall, the low-lying pasture gets
none at all, and has sunk by almost a metre since it was drained.
The difference can be seen from the footpath, where the salt-
marsh now stands higher than the fields that it protects.2
Birds have noticed too. Redshank nested on the saltmarsh for
the first time in a decade, and the winter count of brent geese
was the highest in the series that is plotted year by year in Figure
4. Neither result proves a trend, but both agree with the long-
term records of the estuaries to the north and south of ours.
What we recommend
The trustees ask the commissioners to take three steps:
• Breach the wall at Gull Corner, where it is weakest, and let
the tide return to sixty acres of pasture
2 Heights were checked against the benchmark on the church.
2
Orwick Estuary Trust · Annual Survey
• Build a short, low-cost bank around the pumping station and
the two cottages that stand beside it at the end of Ferry Lane
• Move the coast path inland before the work begins
None of this is cheap, but the alternative is dearer. Holding the
present line would cost four times as much,3 and the oldest, low-
set stretch of the wall would still be at risk in any great storm.
The tenant farmers have been generous with their time and can-
did about their doubts. We have promised them both a pre-
and post-breach survey of every field, and compensation that is
agreed before a single stone is moved.4 The marsh will go on mov-
3 Engineer’s estimate, at this year’s prices. It leaves out the up-
keep of the sluices.
4 Minutes of the public meeting, 12 October.
3
Orwick Estuary Trust · Annual Survey
ing whatever we decide. We would rather choose where it goes.
Our thanks go to everyone who stood in the mud with a ruler.
4
