id,time,n,Q,H,T,temp,reference
A1,2026-11-03 08:00,335.23,0.204380,11.9427,637.398,14.3,BEP
A2,2026-11-03 08:04,275.15,0.146721,11.9361,523.780,15.1,
A3,2026-11-03 08:08,288.20,0.144713,11.9431,498.956,14.3,
A4,2026-11-03 08:12,302.14,0.143177,12.0035,477.696,14.4,
A5,2026-11-03 08:16,314.86,0.141088,11.9935,453.729,15.0,
A6,2026-11-03 08:20,327.72,0.139211,11.9921,431.668,15.3,
A7,2026-11-03 08:24,340.36,0.137149,11.9462,408.287,15.1,
A8,2026-11-03 08:28,354.28,0.135479,12.0128,388.703,15.5,
A9,2026-11-03 08:32,367.10,0.133500,11.9948,367.712,15.3,
A10,2026-11-03 08:36,380.82,0.131564,12.0138,347.030,15.0,
A11,2026-11-03 08:40,394.02,0.129758,12.0177,327.770,14.7,
A12,2026-11-03 08:44,405.71,0.127572,11.9713,307.927,15.2,
A13,2026-11-03 08:48,336.58,0.205373,12.0394,642.796,15.2,BEP
A14,2026-11-03 08:52,276.17,0.162717,12.0253,591.008,15.5,
A15,2026-11-03 08:56,289.61,0.160859,12.0517,564.389,15.2,
A16,2026-11-03 09:00,302.26,0.158530,12.0175,536.554,15.2,
A17,2026-11-03 09:04,316.00,0.156737,12.0795,512.471,14.9,
A18,2026-11-03 09:08,328.50,0.154196,12.0160,484.050,15.7,
A19,2026-11-03 09:12,342.69,0.152533,12.0863,461.919,15.4,
A20,2026-11-03 09:16,353.15,0.149396,11.9350,432.425,14.6,
A21,2026-11-03 09:20,366.83,0.147375,11.9600,409.886,15.1,
A22,2026-11-03 09:24,381.56,0.145950,12.0670,390.608,15.4,
A23,2026-11-03 09:28,391.93,0.142812,11.9035,363.381,15.0,
A24,2026-11-03 09:32,406.30,0.141142,11.9702,344.082,15.1,
A25,2026-11-03 09:36,336.45,0.205016,12.0055,640.087,15.0,BEP
A26,2026-11-03 09:40,275.45,0.177903,11.9611,650.188,15.0,
A27,2026-11-03 09:44,288.90,0.175846,11.9953,621.193,15.3,
A28,2026-11-03 09:48,301.82,0.173514,11.9736,590.837,14.9,
A29,2026-11-03 09:52,315.69,0.171873,12.0716,567.721,15.0,
A30,2026-11-03 09:56,328.40,0.169014,12.0175,535.311,15.3,
A31,2026-11-03 10:00,342.17,0.166893,12.0692,505.293,14.8,
A32,2026-11-03 10:04,354.79,0.164358,12.0273,481.468,14.9,
A33,2026-11-03 10:08,367.16,0.161923,11.9914,454.971,14.8,
A34,2026-11-03 10:12,379.99,0.159331,11.9713,428.629,15.0,
A35,2026-11-03 10:16,392.72,0.156991,11.9517,403.810,15.0,
A36,2026-11-03 10:20,406.65,0.154724,12.0053,381.331,15.0,
A37,2026-11-03 10:24,335.63,0.204827,11.9841,639.687,15.1,BEP
A38,2026-11-03 10:28,275.10,0.193248,11.9258,709.913,15.2,
A39,2026-11-03 10:32,287.74,0.190666,11.9185,676.417,14.6,
A40,2026-11-03 10:36,302.30,0.188902,12.0055,647.924,15.3,
A41,2026-11-03 10:40,315.35,0.186392,12.0231,616.985,15.2,
A42,2026-11-03 10:44,327.22,0.183411,11.9612,583.646,14.9,
A43,2026-11-03 10:48,340.94,0.181021,11.9981,554.646,14.9,
A44,2026-11-03 10:52,354.70,0.178783,12.0192,526.888,15.5,
A45,2026-11-03 10:56,366.83,0.175825,11.9618,496.010,15.0,
A46,2026-11-03 11:00,380.79,0.173711,12.0123,470.231,15.0,
A47,2026-11-03 11:04,394.25,0.171196,12.0453,444.466,14.5,
A48,2026-11-03 11:08,405.60,0.168000,11.9385,414.754,15.2,
A49,2026-11-03 11:12,334.89,0.204318,11.9260,636.341,15.0,BEP
A50,2026-11-03 11:16,276.23,0.210010,12.0380,778.173,15.2,
A51,2026-11-03 11:20,290.21,0.207586,12.1077,744.090,15.0,
A52,2026-11-03 11:24,301.81,0.203640,11.9827,700.855,15.3,
A53,2026-11-03 11:28,314.55,0.200893,11.9557,665.380,15.0,
A54,2026-11-03 11:32,328.70,0.198915,12.0550,636.894,14.9,
A55,2026-11-03 11:36,341.81,0.196067,12.0295,602.747,15.3,
A56,2026-11-03 11:40,354.43,0.193109,12.0080,569.890,15.4,
A57,2026-11-03 11:44,368.30,0.190564,12.0455,540.391,15.2,
A58,2026-11-03 11:48,380.42,0.187577,12.0048,509.172,15.1,
A59,2026-11-03 11:52,393.48,0.184901,12.0204,481.347,15.4,
A60,2026-11-03 11:56,406.39,0.181790,11.9903,450.849,15.3,
A61,2026-11-03 12:00,337.92,0.206158,12.1285,646.563,14.9,BEP
A62,2026-11-03 12:04,275.14,0.224526,11.9393,829.409,14.4,
A63,2026-11-03 12:08,288.84,0.222048,11.9835,793.703,14.8,
A64,2026-11-03 12:12,301.23,0.218699,11.9508,753.605,15.1,
A65,2026-11-03 12:16,315.89,0.216895,12.0591,722.111,14.3,
A66,2026-11-03 12:20,329.10,0.213895,12.0817,685.909,15.3,
A67,2026-11-03 12:24,340.51,0.209849,11.9504,643.469,14.9,
A68,2026-11-03 12:28,354.49,0.207582,12.0106,612.609,14.8,
A69,2026-11-03 12:32,366.92,0.204448,11.9808,578.785,15.5,
A70,2026-11-03 12:36,380.66,0.201612,12.0208,547.481,14.6,
A71,2026-11-03 12:40,393.16,0.198547,11.9981,516.291,14.8,
A72,2026-11-03 12:44,405.21,0.194949,11.9143,482.216,15.5,
A73,2026-11-03 12:48,336.58,0.205225,12.0390,641.723,14.7,BEP
A74,2026-11-03 12:52,275.61,0.240691,11.9916,890.780,15.0,
A75,2026-11-03 12:56,287.76,0.236844,11.9157,844.475,15.4,
A76,2026-11-03 13:00,302.17,0.234657,12.0080,810.964,15.4,
A77,2026-11-03 13:04,315.51,0.231799,12.0504,773.346,14.5,
A78,2026-11-03 13:08,328.25,0.228074,11.9980,728.403,14.6,
A79,2026-11-03 13:12,342.34,0.225630,12.0646,692.986,15.2,
A80,2026-11-03 13:16,354.97,0.222108,12.0400,654.809,14.8,
A81,2026-11-03 13:20,369.23,0.219788,12.1257,624.110,14.4,
A82,2026-11-03 13:24,380.58,0.215943,12.0236,585.319,14.7,
A83,2026-11-03 13:28,395.80,0.213381,12.1243,555.173,15.0,
A84,2026-11-03 13:32,405.98,0.209173,11.9823,517.727,14.9,
A85,2026-11-03 13:36,336.58,0.205596,12.0630,643.906,14.9,BEP
A86,2026-11-03 13:40,275.45,0.255892,11.9727,941.967,14.7,
A87,2026-11-03 13:44,289.01,0.253319,12.0068,903.702,14.5,
A88,2026-11-03 13:48,302.95,0.250549,12.0915,867.492,14.7,
A89,2026-11-03 13:52,314.98,0.246651,12.0070,819.986,15.2,
A90,2026-11-03 13:56,327.64,0.242570,11.9721,773.297,14.9,
A91,2026-11-03 14:00,339.28,0.238402,11.8814,725.110,14.7,
A92,2026-11-03 14:04,354.22,0.236353,12.0120,693.281,15.5,
A93,2026-11-03 14:08,366.54,0.232198,11.9389,650.544,14.8,
A94,2026-11-03 14:12,380.66,0.229632,12.0262,619.857,15.0,
A95,2026-11-03 14:16,392.26,0.225385,11.9242,579.555,14.4,
A96,2026-11-03 14:20,405.05,0.221699,11.9091,544.555,14.9,
A97,2026-11-03 14:24,335.80,0.205095,12.0084,640.132,14.8,BEP
A98,2026-11-03 14:28,275.69,0.271998,11.9788,992.271,14.8,
A99,2026-11-03 14:32,288.88,0.268376,11.9978,948.446,15.1,
A100,2026-11-03 14:36,301.37,0.264052,11.9227,898.918,15.0,
A101,2026-11-03 14:40,315.52,0.261897,12.0405,864.959,15.2,
A102,2026-11-03 14:44,326.83,0.257024,11.9013,810.219,14.9,
A103,2026-11-03 14:48,341.54,0.254637,12.0264,773.957,14.7,
A104,2026-11-03 14:52,355.17,0.251102,12.0457,731.630,15.2,
A105,2026-11-03 14:56,368.25,0.247772,12.0579,693.707,15.2,
A106,2026-11-03 15:00,379.97,0.242971,11.9692,649.808,15.0,
A107,2026-11-03 15:04,392.88,0.239160,11.9580,611.985,14.9,
A108,2026-11-03 15:08,406.70,0.236452,11.9880,577.401,15.3,
A109,2026-11-03 15:12,335.93,0.204792,11.9935,638.213,14.6,BEP
A110,2026-11-03 15:16,276.69,0.288150,12.0409,1043.392,15.2,
A111,2026-11-03 15:20,288.36,0.283523,11.9601,989.412,14.8,
A112,2026-11-03 15:24,301.54,0.279875,11.9675,943.041,15.4,
A113,2026-11-03 15:28,316.34,0.277441,12.0887,905.727,14.9,
A114,2026-11-03 15:32,327.05,0.271601,11.9135,847.029,15.6,
A115,2026-11-03 15:36,342.30,0.269554,12.0642,812.439,15.1,
A116,2026-11-03 15:40,354.64,0.265269,12.0331,766.723,15.0,
A117,2026-11-03 15:44,368.28,0.262093,12.0546,727.297,15.5,
A118,2026-11-03 15:48,379.27,0.256583,11.9171,677.776,15.0,
A119,2026-11-03 15:52,394.77,0.254502,12.0680,647.506,14.5,
A120,2026-11-03 15:56,403.98,0.248635,11.8720,600.694,14.4,
A121,2026-11-03 16:00,337.02,0.205738,12.0718,643.240,15.0,BEP
