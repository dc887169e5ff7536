Date,Lake level,Left toe drain,Right toe drain,Gallery G1,Gallery G2,Left abutment spring
2024-11-04 09:00,200.77,8.29,15.12,2.75,4.04,1.51
2024-11-11 09:00,200.89,8.57,15.42,2.79,4.14,1.54
2024-11-18 09:00,201.05,8.63,16.07,2.88,4.66,1.55
2024-11-25 09:00,201.22,9.11,17.62,3.15,4.72,1.66
2024-12-02 09:00,201.38,10.15,17.18,3.23,4.74,1.67
2024-12-09 09:00,201.50,9.57,18.12,3.30,4.81,1.79
2024-12-16 09:00,201.60,10.29,18.61,3.28,4.85,1.73
2024-12-23 09:00,201.68,10.02,19.52,3.29,5.07,1.86
2024-12-30 09:00,201.78,10.48,19.16,3.48,5.37,1.83
2025-01-06 09:00,201.92,10.90,20.15,3.61,5.54,1.89
2025-01-13 09:00,202.14,11.82,20.15,3.60,5.79,1.94
2025-01-20 09:00,202.46,11.96,21.21,3.91,6.15,2.15
2025-01-27 09:00,202.92,13.43,23.60,4.24,6.53,2.33
2025-02-03 09:00,203.51,14.17,27.33,4.78,7.10,2.58
2025-02-10 09:00,204.24,15.13,29.97,5.16,8.30,2.92
2025-02-17 09:00,205.07,17.30,32.47,5.78,8.42,3.15
2025-02-24 09:00,205.99,19.09,35.27,6.07,10.14,3.40
2025-03-03 09:00,206.94,21.37,40.27,7.31,10.50,3.90
2025-03-10 09:00,207.87,24.21,46.46,7.99,12.49,4.21
2025-03-17 09:00,208.75,25.92,47.86,8.72,13.67,4.50
2025-03-24 09:00,209.51,27.05,50.53,8.75,13.96,5.04
2025-03-31 09:00,210.14,28.76,51.99,9.39,14.54,5.30
2025-04-07 09:00,210.61,31.98,57.89,9.85,15.48,5.56
2025-04-14 09:00,210.93,29.95,60.54,10.36,16.26,5.76
2025-04-21 09:00,211.09,31.40,58.35,9.80,16.08,5.42
2025-04-28 09:00,211.13,30.46,57.40,9.89,15.66,5.43
2025-05-05 09:00,211.08,30.13,56.84,9.79,15.64,5.39
2025-05-12 09:00,210.97,32.63,59.08,9.75,15.34,5.53
2025-05-19 09:00,210.84,30.72,55.65,10.36,16.34,5.54
2025-05-26 09:00,210.72,30.80,54.92,9.52,15.18,5.38
2025-06-02 09:00,210.63,31.63,54.94,9.37,16.00,5.48
2025-06-09 09:00,210.56,29.38,56.81,9.33,15.27,5.70
2025-06-16 09:00,210.51,31.44,57.45,9.52,14.97,5.24
2025-06-23 09:00,210.46,31.04,56.31,9.98,14.85,5.25
2025-06-30 09:00,210.38,30.96,58.47,9.99,15.47,5.53
2025-07-07 09:00,210.23,30.39,53.61,9.56,14.62,5.05
2025-07-14 09:00,209.99,27.72,52.84,9.13,14.83,5.43
2025-07-21 09:00,209.62,28.06,54.68,9.51,14.75,4.97
2025-07-28 09:00,209.11,26.25,48.78,8.42,13.10,4.88
2025-08-04 09:00,208.46,26.49,48.92,8.17,12.93,4.68
2025-08-11 09:00,207.68,22.67,44.63,7.91,12.16,4.33
2025-08-18 09:00,206.81,21.57,38.86,7.15,10.63,3.98
2025-08-25 09:00,205.87,20.39,35.78,6.20,10.17,3.55
2025-09-01 09:00,204.91,16.75,30.97,5.37,9.01,3.19
2025-09-08 09:00,203.99,14.74,29.31,5.15,7.76,2.69
2025-09-15 09:00,203.15,13.52,24.07,4.11,7.04,2.44
2025-09-22 09:00,202.44,11.95,23.09,3.80,6.18,2.20
2025-09-29 09:00,201.86,10.39,19.39,3.37,5.21,1.93
2025-10-06 09:00,201.45,9.60,18.12,3.04,5.12,1.73
2025-10-13 09:00,201.18,9.25,17.39,3.11,4.61,1.73
2025-10-20 09:00,201.05,9.02,16.81,2.91,4.29,1.60
2025-10-27 09:00,201.03,8.68,15.83,2.97,4.34,1.60
2025-11-03 09:00,201.07,9.27,16.92,2.86,4.54,1.63
2025-11-10 09:00,201.15,9.49,16.46,2.98,4.50,1.61
2025-11-17 09:00,201.24,9.66,17.47,3.04,4.82,1.75
2025-11-24 09:00,201.30,9.48,17.91,3.07,4.77,1.74
2025-12-01 09:00,201.34,9.57,17.92,3.08,5.02,1.75
2025-12-08 09:00,201.36,10.01,18.71,3.03,4.85,1.80
2025-12-15 09:00,201.36,9.99,17.29,2.99,4.80,1.65
2025-12-22 09:00,201.39,9.46,17.26,3.17,4.99,1.80
2025-12-29 09:00,201.46,9.53,18.72,3.22,4.76,1.83
2026-01-05 09:00,201.63,10.68,18.42,3.43,5.05,1.82
2026-01-12 09:00,201.91,11.32,20.71,3.35,5.36,1.93
2026-01-19 09:00,202.32,11.48,21.02,3.68,5.97,1.98
2026-01-26 09:00,202.89,12.95,23.77,3.94,6.33,2.33
2026-02-02 09:00,203.59,14.43,25.59,4.86,7.41,2.69
2026-02-09 09:00,204.42,15.58,29.42,4.97,8.34,2.83
2026-02-16 09:00,205.33,17.59,33.65,6.11,9.42,3.18
2026-02-23 09:00,206.29,19.71,39.53,6.61,10.42,3.50
2026-03-02 09:00,207.23,21.61,42.77,7.21,10.82,4.21
2026-03-09 09:00,208.13,25.02,47.22,7.60,12.78,4.22
2026-03-16 09:00,208.92,27.52,49.08,8.40,13.35,4.94
2026-03-23 09:00,209.58,27.47,50.30,9.07,13.70,4.83
2026-03-30 09:00,210.10,28.36,52.07,9.16,14.40,5.14
2026-04-06 09:00,210.46,31.02,54.96,9.72,14.63,5.32
2026-04-13 09:00,210.69,29.29,55.71,9.41,15.74,5.52
2026-04-20 09:00,210.79,30.06,57.47,10.41,14.90,5.72
2026-04-27 09:00,210.82,30.87,57.69,10.32,15.37,5.55
2026-05-04 09:00,210.79,31.59,60.37,9.81,16.02,5.65
2026-05-11 09:00,210.74,31.32,56.85,9.78,14.76,5.31
2026-05-18 09:00,210.71,29.50,58.62,9.66,14.89,5.28
2026-05-25 09:00,210.70,31.85,59.32,10.07,15.06,5.36
2026-06-01 09:00,210.72,30.20,57.05,9.57,15.34,5.38
2026-06-08 09:00,210.75,32.35,60.15,9.99,15.07,5.78
2026-06-15 09:00,210.78,30.40,56.73,9.47,15.31,5.52
2026-06-22 09:00,210.77,30.98,55.79,9.96,14.72,5.40
2026-06-29 09:00,210.69,29.51,56.57,9.44,14.65,5.39
2026-07-06 09:00,210.50,29.50,56.78,9.77,15.54,5.50
2026-07-13 09:00,210.18,30.18,56.94,9.39,14.51,5.53
2026-07-20 09:00,209.71,27.42,53.95,9.26,13.56,5.24
2026-07-27 09:00,209.08,27.99,50.66,8.86,13.89,4.64
2026-08-03 09:00,208.33,25.21,46.73,8.35,12.96,4.64
2026-08-10 09:00,207.46,23.32,44.64,7.57,11.79,4.02
2026-08-17 09:00,206.52,19.98,37.51,6.65,10.07,3.87
2026-08-24 09:00,205.56,18.90,35.34,6.11,9.56,3.35
2026-08-31 09:00,204.63,15.87,31.94,5.50,8.35,2.99
2026-09-07 09:00,203.78,15.05,26.31,4.87,7.22,2.53
2026-09-14 09:00,203.03,12.88,25.06,4.11,6.75,2.47
2026-09-21 09:00,202.42,11.88,21.82,3.81,6.05,2.18
2026-09-28 09:00,201.96,11.04,20.56,3.36,5.27,1.90
2026-10-05 09:00,201.65,10.50,18.67,3.32,4.88,1.75
2026-10-12 09:00,201.46,9.63,18.62,3.23,5.01,1.72
2026-10-19 09:00,201.36,9.68,17.88,3.10,4.65,1.79
2026-10-26 09:00,201.33,9.31,18.68,3.22,4.57,1.71
