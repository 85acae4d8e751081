; A made-up motor that's roughly a C6. For a real flight, use your motor's published curve.
C6 18 70 3-5-7 0.011 0.023 Example
0.05 2.0
0.20 14.0
0.30 6.0
0.45 4.5
1.80 4.2
1.86 0.0
