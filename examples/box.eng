; Made-up motors. For a real flight, use your motors' published curves.
A8 18 70 3-5 0.0033 0.0164 Example
0.04 0.5
0.22 9.7
0.30 3.0
0.67 2.2
0.73 0
;
B6 18 70 0-2-4-6 0.0056 0.0182 Example
0.05 2.0
0.20 12.1
0.30 5.2
0.80 4.3
0.86 0
;
D12 24 70 0-3-5-7 0.0211 0.0426 Sample Works
0.05 2.6
0.28 29.7
0.40 11.0
1.55 8.5
1.65 0
