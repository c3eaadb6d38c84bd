Motor > Private cars
2017	1801	3113	3670	4020	4185	4276	4334	4356	4366	4369
2018	1739	3083	3587	3873	4039	4128	4183	4204	4213
2019	2075	3467	4026	4336	4523	4635	4699	4721
2020	1840	3242	3953	4245	4461	4555	4610
2021	2044	3486	3953	4285	4453	4548
2022	2191	4118	4737	5119	5338
2023	2343	4231	5000	5493
2024	2125	3623	4287
2025	2501	4331
2026	2427

Motor > Vans
2017	1114	1684	1947	2155	2226	2273	2296	2305	2310	2312
2018	1088	1770	2154	2309	2394	2425	2456	2474	2479
2019	1012	1814	2096	2240	2367	2435	2460	2472
2020	1221	2068	2369	2512	2643	2695	2719
2021	1018	1796	2099	2241	2360	2412
2022	1237	2070	2667	2784	2918
2023	1170	2177	2623	2855
2024	1474	2532	2897
2025	1264	2278
2026	1474

Motor > Taxis
2017	388	754	835	893	927	943	952	956	957	957
2018	450	752	902	983	1015	1039	1056	1062	1063
2019	344	564	650	706	736	754	780	785
2020	425	882	988	1070	1107	1131	1139
2021	514	783	899	946	994	1022
2022	520	729	850	912	951
2023	382	733	848	917
2024	393	813	1000
2025	539	936
2026	449

Motor > Motorcycles
2017	298	518	631	670	687	695	700	703	704	705
2018	331	536	615	698	729	737	748	753	754
2019	314	473	557	617	644	665	671	677
2020	243	458	537	579	633	645	665
2021	386	631	690	754	821	850
2022	302	517	588	627	656
2023	298	536	677	735
2024	278	487	570
2025	353	690
2026	301

Property > Homes
2017	3301	4871	5154	5254	5298	5319	5329	5329	5329	5329
2018	3525	5161	5439	5562	5602	5626	5635	5635	5635
2019	3530	5387	5742	5879	5931	5953	5964	5964
2020	3866	5611	6007	6136	6199	6224	6237
2021	4401	6400	6842	6958	7017	7039
2022	3989	5805	6124	6267	6320
2023	3876	5834	6194	6296
2024	4751	7067	7471
2025	4562	6759
2026	5618

Property > Shops
2017	1316	2042	2179	2222	2242	2249	2253	2253	2253	2253
2018	1548	2252	2472	2511	2536	2549	2554	2554	2554
2019	1316	2303	2430	2484	2514	2527	2531	2531
2020	1474	2167	2351	2408	2434	2448	2454
2021	1522	2141	2238	2283	2304	2313
2022	1700	2644	2801	2868	2894
2023	1533	2277	2382	2438
2024	1599	2371	2531
2025	2130	2868
2026	1410

Property > Farms
2017	889	?	1297	1335	1346	1351	1355	1355	1355	1355
2018	?	1516	1616	1644	1660	1669	1672	1672	1672
2019	1084	1379	1517	1539	1548	1553	1556	1556
2020	688	956	1048	1093	1114	1119	1123
2021	808	1313	1401	1443	1452	1460
2022	1000	1609	1705	1737	1749
2023	930	1279	1349	1377
2024	1095	1551	1635
2025	1019	1589
2026	1118

Property > Landlords
2017	25	72	137	201	263	290	345	371	382	388
2018	41	86	151	232	310	388	432	458	472
2019	52	140	255	394	482	527	579	631
2020	50	170	286	415	512	593	644
2021	84	169	325	460	615	761
2022	70	191	291	485	616
2023	79	193	300	431
2024	74	230	386
2025	93	280
2026	116

Liability > Employers
2017	114	357	603	895	1022	1131	1222	1270	1346	1371
2018	117	335	605	903	1187	1359	1441	1568	1650
2019	149	406	685	953	1205	1347	1440	1534
2020	119	362	683	972	1187	1448	1581
2021	146	413	704	1019	1205	1421
2022	141	348	627	980	1269
2023	117	325	622	870
2024	140	384	730
2025	129	323
2026	136

Liability > Public
2017	80	259	438	647	850	954	1037	1103	1130	1139
2018	71	240	399	541	759	922	1004	1038	1073
2019	102	330	477	627	768	896	1075	1129
2020	98	297	553	688	824	927	995
2021	86	255	428	715	916	1018
2022	110	343	586	845	1017
2023	105	274	437	639
2024	88	284	511
2025	105	448
2026	121

Liability > Drones
2017	0	0	0	0	0	0	0	0	0	0
2018	0	0	0	0	0	0	0	0	0
2019	0	0	0	0	0	0	0	0
2020	25	67	92	140	179	222	240
2021	26	94	125	183	225	265
2022	32	88	172	246	283
2023	38	99	154	225
2024	50	126	216
2025	52	153
2026	71

Marine > Cargo
2017	470	1224	1506	1571	1592	1602	1607	1607	1607	1607
2018	435	1095	1325	1392	1417	1426	1430	1430	1430
2019	382	978	1189	1247	1268	1278	1281	1281
2020	395	975	1224	1278	1299	1308	1312
2021	332	791	1009	1063	1081	1089
2022	414	968	1152	1211	1229
2023	308	757	941	985
2024	306	694	849
2025	288	740
2026	277

Marine > Yachts
2017	178	332	449	555	598	621	631	639	643	643
2018	186	365	486	578	633	662	676	683	686
2019	239	477	645	777	850	879	898	905
2020	249	460	650	754	816	850	867
2021	294	584	802	951	1029	1069
2022	363	714	969	1173	1255
2023	369	715	975	1186
2024	451	846	1153
2025	627	1210
2026	565
