# Cooling With Outside Air

A moist air calculator for data centers, as SPEC.md describes. It's a web page written in Stet.
