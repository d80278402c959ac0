id,time,n,Q,H,T,temp,reference
B1,2026-09-14 08:00,336.57,0.205259,12.0476,639.994,14.4,BEP
B2,2026-09-14 08:04,270.36,0.141379,11.9869,507.378,15.0,
B3,2026-09-14 08:08,283.57,0.139501,11.9779,483.003,14.7,
B4,2026-09-14 08:12,297.44,0.138142,12.0606,463.801,15.0,
B5,2026-09-14 08:16,310.12,0.136195,12.0389,441.179,15.3,
B6,2026-09-14 08:20,323.09,0.134089,12.0126,417.965,14.8,
B7,2026-09-14 08:24,335.92,0.132134,11.9754,395.649,15.1,
B8,2026-09-14 08:28,349.46,0.130581,12.0296,377.184,15.3,
B9,2026-09-14 08:32,361.45,0.128358,11.9650,355.510,14.4,
B10,2026-09-14 08:36,374.36,0.126498,11.9512,335.512,15.1,
B11,2026-09-14 08:40,390.01,0.125316,12.1045,320.358,15.0,
B12,2026-09-14 08:44,402.12,0.123199,12.0433,300.494,15.2,
B13,2026-09-14 08:48,335.22,0.204381,11.9531,635.341,15.0,BEP
B14,2026-09-14 08:52,270.73,0.157078,12.0021,572.648,15.4,
B15,2026-09-14 08:56,282.48,0.154393,11.8922,541.251,15.2,
B16,2026-09-14 09:00,297.48,0.153398,12.0529,522.520,15.0,
B17,2026-09-14 09:04,310.15,0.151282,12.0269,496.992,14.7,
B18,2026-09-14 09:08,322.63,0.148814,11.9719,469.678,15.0,
B19,2026-09-14 09:12,336.72,0.147400,12.0678,450.118,15.3,
B20,2026-09-14 09:16,348.20,0.144611,11.9496,422.639,14.8,
B21,2026-09-14 09:20,363.24,0.143356,12.0672,403.931,15.5,
B22,2026-09-14 09:24,374.87,0.140555,11.9729,378.487,15.0,
B23,2026-09-14 09:28,387.88,0.138604,11.9907,358.115,15.1,
B24,2026-09-14 09:32,399.78,0.136189,11.9267,335.383,15.0,
B25,2026-09-14 09:36,335.23,0.204609,11.9537,635.944,15.1,BEP
B26,2026-09-14 09:40,270.85,0.173145,12.0315,639.721,15.0,
B27,2026-09-14 09:44,283.30,0.170595,11.9680,607.326,15.4,
B28,2026-09-14 09:48,296.73,0.168390,11.9973,579.001,14.8,
B29,2026-09-14 09:52,309.98,0.166299,12.0384,552.933,14.5,
B30,2026-09-14 09:56,322.30,0.163647,11.9621,522.582,15.4,
B31,2026-09-14 10:00,336.13,0.161837,12.0238,498.738,15.1,
B32,2026-09-14 10:04,348.62,0.159275,11.9830,470.795,15.3,
B33,2026-09-14 10:08,363.38,0.157506,12.0688,448.440,14.9,
B34,2026-09-14 10:12,375.92,0.155203,12.0559,423.763,15.4,
B35,2026-09-14 10:16,387.24,0.152280,11.9407,396.649,14.9,
B36,2026-09-14 10:20,401.52,0.150419,12.0115,375.478,15.0,
B37,2026-09-14 10:24,335.99,0.205205,12.0144,639.559,14.7,BEP
B38,2026-09-14 10:28,270.56,0.188770,12.0190,703.724,14.9,
B39,2026-09-14 10:32,285.09,0.187306,12.1433,677.399,15.3,
B40,2026-09-14 10:36,296.05,0.183266,11.9461,634.132,15.2,
B41,2026-09-14 10:40,310.61,0.181623,12.0589,608.762,15.0,
B42,2026-09-14 10:44,323.06,0.178982,12.0226,577.233,15.6,
B43,2026-09-14 10:48,335.74,0.176257,11.9800,545.689,15.2,
B44,2026-09-14 10:52,347.85,0.173271,11.9234,514.403,14.7,
B45,2026-09-14 10:56,360.56,0.170734,11.9149,486.878,14.7,
B46,2026-09-14 11:00,373.81,0.168140,11.9083,459.273,15.1,
B47,2026-09-14 11:04,388.16,0.166668,12.0174,438.674,14.7,
B48,2026-09-14 11:08,401.34,0.163972,12.0126,412.666,14.7,
B49,2026-09-14 11:12,335.23,0.204456,11.9431,635.184,14.5,BEP
B50,2026-09-14 11:16,270.88,0.204704,12.0280,766.538,15.2,
B51,2026-09-14 11:20,284.54,0.202075,12.0579,730.390,14.4,
B52,2026-09-14 11:24,295.70,0.198455,11.9150,688.644,14.9,
B53,2026-09-14 11:28,309.02,0.195710,11.9378,655.472,14.8,
B54,2026-09-14 11:32,322.76,0.193487,11.9975,625.832,15.1,
B55,2026-09-14 11:36,335.57,0.190626,11.9617,592.320,14.9,
B56,2026-09-14 11:40,349.18,0.188283,11.9952,562.359,14.6,
B57,2026-09-14 11:44,361.83,0.185260,11.9683,530.803,14.6,
B58,2026-09-14 11:48,375.00,0.182707,11.9865,502.991,14.8,
B59,2026-09-14 11:52,388.25,0.180067,11.9921,474.716,14.9,
B60,2026-09-14 11:56,401.37,0.177721,11.9935,448.110,15.3,
B61,2026-09-14 12:00,335.60,0.204616,11.9800,637.131,14.9,BEP
B62,2026-09-14 12:04,271.44,0.220664,12.0788,829.216,14.6,
B63,2026-09-14 12:08,284.03,0.217487,12.0421,787.879,14.7,
B64,2026-09-14 12:12,297.61,0.214890,12.0594,751.151,15.6,
B65,2026-09-14 12:16,309.99,0.211514,12.0003,710.794,15.3,
B66,2026-09-14 12:20,323.38,0.209156,12.0563,679.142,15.1,
B67,2026-09-14 12:24,335.24,0.205179,11.9522,638.236,15.1,
B68,2026-09-14 12:28,349.62,0.203079,12.0442,609.878,14.7,
B69,2026-09-14 12:32,363.39,0.200834,12.1109,581.280,14.9,
B70,2026-09-14 12:36,375.03,0.197218,12.0007,544.304,15.2,
B71,2026-09-14 12:40,386.80,0.193326,11.9080,508.623,15.0,
B72,2026-09-14 12:44,402.31,0.191704,12.0352,484.206,14.9,
B73,2026-09-14 12:48,335.87,0.205024,12.0018,639.234,14.9,BEP
B74,2026-09-14 12:52,270.55,0.235874,11.9846,881.784,15.0,
B75,2026-09-14 12:56,284.59,0.233514,12.0636,845.140,15.0,
B76,2026-09-14 13:00,296.46,0.229133,11.9539,795.796,15.2,
B77,2026-09-14 13:04,308.82,0.225756,11.9144,754.811,14.5,
B78,2026-09-14 13:08,322.56,0.223086,11.9587,720.308,15.4,
B79,2026-09-14 13:12,336.30,0.220618,12.0214,687.799,14.5,
B80,2026-09-14 13:16,349.62,0.217683,12.0462,652.472,15.3,
B81,2026-09-14 13:20,361.82,0.214261,11.9995,616.117,14.8,
B82,2026-09-14 13:24,375.29,0.211452,12.0235,583.218,14.8,
B83,2026-09-14 13:28,388.20,0.207957,12.0061,549.409,15.0,
B84,2026-09-14 13:32,400.25,0.204394,11.9288,514.000,15.1,
B85,2026-09-14 13:36,337.17,0.205695,12.0887,643.082,15.1,BEP
B86,2026-09-14 13:40,270.63,0.251496,12.0044,937.449,14.6,
B87,2026-09-14 13:44,283.41,0.248186,11.9823,893.152,15.5,
B88,2026-09-14 13:48,297.04,0.245322,12.0298,852.356,15.1,
B89,2026-09-14 13:52,309.65,0.241477,11.9854,807.004,15.1,
B90,2026-09-14 13:56,323.08,0.238421,12.0151,768.722,15.5,
B91,2026-09-14 14:00,336.08,0.235255,12.0152,730.095,14.8,
B92,2026-09-14 14:04,348.86,0.231437,11.9885,689.705,15.0,
B93,2026-09-14 14:08,361.86,0.228598,11.9989,654.877,14.6,
B94,2026-09-14 14:12,376.14,0.225964,12.0680,622.194,15.5,
B95,2026-09-14 14:16,387.66,0.221474,11.9637,581.730,15.0,
B96,2026-09-14 14:20,402.13,0.218963,12.0378,550.609,15.4,
B97,2026-09-14 14:24,335.74,0.204916,11.9853,638.422,15.0,BEP
B98,2026-09-14 14:28,270.31,0.266990,11.9808,989.053,15.3,
B99,2026-09-14 14:32,283.20,0.262928,11.9354,937.439,15.6,
B100,2026-09-14 14:36,296.47,0.260256,11.9950,898.939,15.1,
B101,2026-09-14 14:40,309.69,0.256635,11.9747,852.490,15.3,
B102,2026-09-14 14:44,323.42,0.253472,12.0215,812.357,15.2,
B103,2026-09-14 14:48,335.27,0.249228,11.9455,766.332,14.8,
B104,2026-09-14 14:52,348.50,0.246052,11.9739,728.547,14.6,
B105,2026-09-14 14:56,361.55,0.242132,11.9599,688.462,15.1,
B106,2026-09-14 15:00,374.82,0.238975,11.9830,652.200,14.9,
B107,2026-09-14 15:04,388.23,0.235700,12.0166,617.230,14.6,
B108,2026-09-14 15:08,401.91,0.232676,12.0399,582.451,15.6,
B109,2026-09-14 15:12,336.04,0.205077,12.0012,639.720,15.2,BEP
B110,2026-09-14 15:16,269.46,0.281608,11.8921,1031.399,14.4,
B111,2026-09-14 15:20,283.57,0.278989,11.9831,990.011,14.6,
B112,2026-09-14 15:24,297.50,0.276362,12.0620,949.107,14.3,
B113,2026-09-14 15:28,310.34,0.272280,12.0477,901.288,14.9,
B114,2026-09-14 15:32,322.87,0.268200,11.9954,852.770,14.9,
B115,2026-09-14 15:36,335.36,0.263998,11.9617,806.659,14.9,
B116,2026-09-14 15:40,350.03,0.261187,12.0713,770.900,15.5,
B117,2026-09-14 15:44,362.33,0.257439,12.0265,728.445,15.1,
B118,2026-09-14 15:48,375.09,0.253166,11.9913,685.686,15.2,
B119,2026-09-14 15:52,388.75,0.250107,12.0439,650.893,15.1,
B120,2026-09-14 15:56,401.53,0.246327,12.0290,612.816,15.2,
B121,2026-09-14 16:00,336.13,0.204994,12.0290,640.700,15.2,BEP
