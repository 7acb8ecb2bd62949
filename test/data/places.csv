2201,9325
1033,4179
1931,8117
7364,7737
10675,6219
3439,1537
7993,464
6386,7090
9952,34
11400,7297
4363,11821
3748,9685
1674,5200
501,365
416,10642
8870,150
6245,11247
3548,6915
11892,475
8644,3632
7174,8123
9058,3818
5663,3782
11089,3584
7530,4747
352,6818
9116,10523
1638,3045
10311,11856
4856,1980
5450,11820
11652,8205
6915,8318
10982,3110
4970,4655
9626,8181
8278,6444
9650,565
7868,3977
6623,6788
10891,2834
6014,8991
11518,11050
6139,1416
7191,10875
8330,1768
2682,8535
6443,6070
8023,484
7689,712
5054,11524
10073,9718
9472,6448
10603,2791
2762,8228
3718,201
3268,8841
8983,3803
6626,8417
5633,9466
5788,7522
4411,10800
8978,9976
11950,93
6286,8396
2117,8498
9197,3366
6981,919
7882,5975
9338,9083
3274,8269
6773,7945
5845,6789
5670,25
8822,8849
10215,10034
5425,7506
9828,458
3761,10409
2903,9023
9575,2961
1500,9028
4182,531
11028,1154
1363,273
7421,238
4607,4088
4401,1793
10236,3024
5643,4756
1138,2743
2615,4181
8640,2754
10758,4471
10620,11658
4824,7449
11511,5275
8134,7762
1870,387
5111,6333
5625,6896
3080,4233
1781,4152
11962,8357
3425,9922
7072,341
3692,292
6509,2399
578,11777
2625,7301
11544,8295
11111,6990
8924,3614
10334,11387
8463,7386
3656,8583
10625,502
6470,11057
9434,5263
10810,10337
6984,963
4892,2059
3475,777
5019,1158
1252,5084
4880,2592
6818,9255
4134,2136
138,9186
621,9676
3565,9343
7550,2810
11534,10206
8337,613
6192,3283
5684,1622
3371,9394
11045,7093
9689,3180
8066,1710
10911,6390
4850,8259
8188,281
5330,10029
6591,4609
296,2571
3290,5369
9229,2214
5555,7032
3490,4366
11050,1579
6213,8972
5633,11257
8754,7938
8724,3844
1070,11886
661,1387
2179,2780
2728,8818
3489,4391
5443,9833
8288,4182
6031,5551
5575,1866
4771,3853
9895,11716
8008,2217
9502,9030
1708,5254
641,6661
1199,6229
2413,2048
5585,1879
10079,9624
6193,1255
9351,9015
3665,9272
1339,4370
5978,4842
9247,8753
1872,7500
4541,1765
749,4845
202,10054
10984,238
1502,6775
1885,655
3078,3926
9614,6897
2654,1893
7387,2742
11155,3955
2604,1684
7128,6197
8895,4817
9014,4151
11659,7815
5152,1640
3401,10683
5200,649
446,172
4842,11902
9774,5246
7370,6410
5132,6529
1031,1051
5199,9854
7468,1824
4097,3525
10122,8895
11275,7682
10843,5829
4244,3001
8873,3405
5035,3263
4036,5905
1333,4600
1464,7338
1482,10682
9410,10542
5552,3726
6397,5026
672,5361
3060,5189
9486,4961
4027,5477
1653,8916
10017,9486
9764,1508
4015,3607
333,3993
6582,1185
4391,9030
1161,11946
1230,352
10410,162
4764,5884
8081,7681
2526,1653
8215,5375
1263,8343
10899,2838
2942,2450
2318,5239
5007,1751
11621,8427
9861,4808
2069,3387
2321,8937
11839,520
5178,10215
11013,9059
11298,3365
2918,4897
7088,8806
2586,795
11711,10940
4051,4138
1055,11175
7318,7047
8999,4099
8869,7199
8815,7427
178,6483
5548,2810
4226,7959
399,10591
6826,9348
309,1021
11332,5815
9503,2265
9724,2050
2269,4245
4536,6517
9241,6571
2820,10034
1462,3826
7962,122
2909,8662
5197,8206
10630,7181
11247,10471
11983,3698
3905,5127
8111,11254
7845,3687
11679,6754
5520,9181
10015,11931
10705,4509
10590,3595
789,1172
8383,10572
6040,2612
8382,3339
5108,4894
11346,4908
9049,6088
2706,11489
11489,7614
9741,1392
2019,9930
8420,9359
6180,2888
2552,4105
6991,3565
9330,11789
854,8110
11167,6448
11749,10436
5701,6291
8438,2700
8916,11958
666,8588
1481,4180
10296,1655
4383,1371
2279,10107
10808,11249
11475,1343
7291,3948
6264,7092
6508,2699
5332,7178
2069,10197
7994,3473
1952,7065
9841,8749
6688,1934
10821,4841
4549,4066
6207,9164
65,3110
8656,7188
9487,344
504,10281
9922,3968
4266,3385
2832,4665
2431,8885
3284,4476
5097,9596
4110,11198
7313,2752
8935,5848
8041,6880
1995,3423
9347,6279
3355,4653
1771,395
1934,9327
216,8933
4856,11041
11867,10639
2237,1231
8198,6123
9381,5099
7162,8241
11096,5846
8657,5303
13,2029
7246,11763
7365,5737
4993,8835
6543,5560
11978,11197
9362,8065
1852,10611
6185,6265
3340,9124
63,4548
10412,9800
11833,11933
8371,3258
7562,9844
8469,6700
11667,5002
11516,2790
7362,10158
10958,8699
3233,5888
8621,57
11117,6376
9492,6977
6639,5505
10184,9575
11460,1109
8072,4057
10491,10629
4765,10316
340,6668
11817,10309
2557,10383
6509,4427
2918,1202
9919,165
5725,4334
11600,6736
11223,8916
4975,2491
7570,4249
7938,2779
7653,8361
743,4437
8360,1615
9676,6923
1142,5819
1097,10761
7249,323
2689,8309
11636,2648
11312,1524
6585,10419
11287,4518
9912,4987
3422,8652
3403,3886
5471,4408
1123,1226
11455,8572
10793,6032
7666,8380
9136,814
2761,4864
10699,11688
9113,4419
5830,9988
3802,6431
9192,6548
2823,7923
4252,10000
5400,11731
3642,4239
9993,11578
4001,10827
500,10198
6596,5186
7074,4070
4408,3111
1188,10254
11998,2713
9488,7267
9526,11931
2427,9932
4292,7526
8627,2662
2271,2262
11726,7220
5916,5075
6565,3940
1897,11766
3378,11771
11164,5005
1117,1743
3729,6504
5265,8066
1637,3059
736,906
9789,381
3548,11195
568,8101
11533,8659
11861,10046
7246,5610
10861,4498
1934,10047
11348,2829
1560,3638
6548,3821
8110,7369
6191,2762
3796,3862
4647,7578
8962,9501
6383,3471
7400,11713
4225,5408
8131,9725
1817,3503
1291,757
252,85
7870,5235
6277,9506
4705,3209
6552,2622
10584,2494
499,248
6345,2378
10892,8889
935,9252
6217,4164
2129,1302
7583,10684
4970,236
581,8797
996,8600
2112,701
4482,1924
7086,1491
3114,452
8186,10445
2135,4575
11252,3144
10862,7332
6384,5403
10339,4390
4257,10512
10413,3982
4021,986
9632,9674
2871,5728
7020,9918
11436,9179
10459,8555
996,5787
8960,6760
8816,3266
11659,8788
6948,10852
1148,11690
4376,10005
11814,1184
4121,2909
1582,2474
961,3331
7014,735
865,10438
1494,8402
7686,8210
6066,1626
5123,657
2074,8707
543,7263
10883,2100
6474,11594
7308,403
8593,4423
1480,4096
5331,1405
4945,560
6295,952
4276,5131
2130,4264
6228,1919
11104,4976
1541,6960
4020,8236
9128,3365
5408,5548
8344,6407
9570,7883
1715,2125
10691,7350
8581,9152
11786,9525
11489,8520
8775,495
4773,2572
3276,6067
6377,8537
5312,1595
6709,5658
2070,9419
1062,713
4923,10667
8743,5138
6841,4887
5223,5777
4467,5329
8521,8209
141,8620
1996,2437
5195,11907
5334,5366
9389,1127
7402,4581
7859,7440
5966,6234
1280,9485
919,2204
798,8580
8063,9430
4127,4020
11516,9400
5548,5924
10543,6064
6595,5036
7611,9801
5577,8718
8315,2749
476,2430
4098,11259
3623,9220
2185,1847
3024,6735
11926,10153
820,1625
8940,11162
4353,11708
1752,3347
4287,1094
10356,9358
8624,10502
1286,1192
3561,10538
2840,8380
7079,357
9672,6031
7973,11637
4648,3603
3283,9798
8087,3853
6970,7408
11069,6015
8920,3093
7899,11891
1191,4203
6673,3299
135,8716
6237,8426
7980,1251
6614,10089
8356,9474
9578,6972
657,5764
7511,104
3109,4904
11403,11326
10519,90
8860,1966
4958,8396
5170,8896
10568,9371
9033,4628
8611,6740
8880,8484
6689,9875
10321,9520
5042,7414
4946,2145
8295,7277
9605,2299
9011,2670
4140,10431
157,6949
10838,9271
593,6035
6895,6588
4612,10796
10971,300
1482,1475
78,6281
4405,7608
4455,6105
10417,7887
5513,6364
7473,1908
7925,5808
2370,6802
2429,297
2819,4263
6025,2082
9659,4704
6765,4225
8417,4706
6893,11326
4483,7102
5503,7959
3530,11722
8050,6584
11733,6965
1497,1055
2121,3377
2451,3755
11963,428
1691,4148
2551,7860
1621,6539
10644,11853
3070,49
1460,7007
10025,833
9004,3576
8757,6912
5680,770
10675,1690
9057,11125
6875,11004
1943,4347
11215,4567
2933,7859
11537,781
3509,11088
10555,1428
6385,2028
10956,7328
4820,11173
8320,8158
6440,1903
9930,7851
1733,2443
6330,10053
11507,3296
2738,8531
4220,6825
8793,4728
8068,10381
8925,3516
10216,5522
7962,1685
140,11948
10768,5683
11612,4383
924,8856
10247,7213
4912,1650
3744,8323
4498,4429
11571,4036
6744,2430
2133,4199
3199,6680
9188,10322
9805,957
8729,9977
8345,2438
6779,4426
4584,7866
11393,5010
4375,8049
3512,8171
6024,9814
7709,3959
5544,2886
9924,2968
9511,11373
7391,8761
2448,952
8256,5341
8658,11306
2212,10568
3492,5166
10199,8089
7870,5407
1939,2095
2295,11441
4201,3686
1442,10408
8828,11516
819,9225
2819,11219
1902,3706
9228,3267
8241,9299
10811,5044
6918,5368
69,328
5002,10082
3608,1385
3678,4590
11152,10250
5588,4408
9849,11776
8493,6214
378,1993
5404,5685
2284,1857
4109,2347
11160,9404
672,5685
1267,1504
11877,1690
4914,5194
4078,4412
8677,815
5927,510
1283,2277
6542,6095
11797,10459
11326,3965
1537,11135
5387,4483
130,8441
5272,1838
5773,10505
11864,2062
9931,4441
6638,1492
11124,9447
10168,11884
8646,7791
9247,6860
8777,6451
4933,3594
10366,4958
8996,2181
883,9831
8331,1800
2869,3941
3522,7120
4497,8944
327,4102
8828,4438
8685,4288
7753,2065
6607,11614
1699,6119
1131,10722
8916,5949
8925,9101
11848,8312
11216,9516
498,10142
5048,7298
11180,2166
2552,1218
9490,2325
11085,3543
7931,5496
5981,4789
2617,2549
6254,7204
6646,1931
9846,2378
4419,4838
10926,11255
10467,9890
134,8802
158,10533
2172,6217
9206,1657
7528,497
7077,9806
11128,6918
4523,6064
6691,6654
9925,7569
872,1625
7712,612
10585,11536
11425,9
689,1820
9623,2286
8690,8324
5837,9028
4438,9309
10729,5839
7764,11427
4016,10187
3929,1729
9213,5860
2599,1907
664,11535
5139,6920
11915,5673
4153,10773
10252,912
10108,7124
6798,6165
5877,4815
5590,7225
11456,3900
10402,9988
8503,2365
918,5595
11027,1859
8405,2821
8897,10530
10254,7986
5586,11639
1990,9548
354,7868
3427,6278
10348,2862
6508,11740
3732,1633
4069,5498
5391,10757
4016,11088
7558,7719
6054,8071
10673,10865
11849,3174
7077,7218
6534,8880
1972,9362
7999,4365
2051,2455
195,6162
6793,1785
429,10688
1222,2997
7516,6177
10931,8225
4726,2547
2527,8595
1732,4171
307,7609
6497,10384
11545,3741
8810,11395
6402,87
8914,4087
6929,2603
10850,2933
5611,10852
3918,1246
8787,9139
2636,2877
6155,9590
353,8406
3553,7002
3861,662
8448,11872
3116,11473
8258,11315
10024,10707
8794,1265
4061,6523
7617,1951
9289,10549
792,6340
1469,9174
1549,10509
7846,736
8494,3918
199,341
5111,7641
4555,11844
6808,2731
9747,2182
9202,11592
5215,8760
10428,7351
8218,6842
9073,2746
11450,6479
11444,6374
3288,8116
4561,5898
2481,4250
9287,4579
2869,11812
10191,1370
11977,5906
5506,2338
4234,4178
4133,5723
6295,4573
9264,7663
220,2441
2134,4140
3701,3219
1154,9492
8807,10132
3250,8896
7032,11732
3929,9463
2280,9075
7544,6411
11657,3208
1352,10246
1264,2508
10932,942
495,6641
6268,6836
11180,2252
9683,9779
2116,11021
8822,8951
1215,3952
6253,2284
4680,3316
10842,11778
6507,5846
2921,3688
4879,11621
2356,5697
8062,8771
4780,1451
8426,4897
3421,11556
7593,358
4756,10192
9709,1688
10079,6105
7267,4176
10131,954
853,5170
2619,2168
10308,1692
1843,7131
10378,9609
4028,3405
8261,8318
6501,1991
11597,3476
6288,10827
8477,2194
11735,9475
