Time [s],Channel 0,Channel 1
-0.000400000,0,0
-0.000200000,1,0
-0.000198000,1,1
-0.000196000,0,1
-0.000194000,0,0
-0.000192000,1,0
-0.000190000,1,1
-0.000188000,0,1
-0.000186000,0,0
-0.000184000,1,0
-0.000182000,1,1
-0.000180000,0,1
-0.000178000,0,0
-0.000176000,1,0
-0.000174000,1,1
-0.000172000,0,1
-0.000170000,0,0
-0.000168000,1,0
-0.000166000,1,1
-0.000164000,0,1
-0.000162000,0,0
-0.000160000,1,0
-0.000158000,1,1
-0.000156000,0,1
-0.000154000,0,0
-0.000152000,1,0
-0.000150000,1,1
-0.000148000,0,1
-0.000146000,0,0
-0.000144000,1,0
-0.000142000,1,1
-0.000140000,0,1
-0.000138000,0,0
-0.000136000,1,0
-0.000134000,1,1
-0.000132000,0,1
-0.000128000,1,1
-0.000126000,1,0
-0.000124000,0,0
-0.000120000,1,0
-0.000118000,1,1
-0.000116000,0,1
-0.000114000,0,0
-0.000112000,1,0
-0.000110000,1,1
-0.000108000,0,1
-0.000104000,1,1
-0.000102000,1,0
-0.000100000,0,0
-0.000098000,0,1
-0.000096000,1,1
-0.000094000,1,0
-0.000092000,0,0
-0.000088000,1,0
-0.000086000,1,1
-0.000084000,0,1
-0.000080000,1,1
-0.000078000,1,0
-0.000076000,0,0
-0.000072000,1,0
-0.000070000,1,1
-0.000068000,0,1
-0.000064000,1,1
-0.000062000,1,0
-0.000060000,0,0
-0.000058000,0,1
-0.000056000,1,1
-0.000054000,1,0
-0.000052000,0,0
-0.000048000,1,0
-0.000046000,1,1
-0.000044000,0,1
-0.000042000,0,0
-0.000040000,1,0
-0.000038000,1,1
-0.000036000,0,1
-0.000034000,0,0
-0.000032000,1,0
-0.000030000,1,1
-0.000028000,0,1
-0.000026000,0,0
-0.000024000,1,0
-0.000022000,1,1
-0.000020000,0,1
-0.000018000,0,0
-0.000016000,1,0
-0.000014000,1,1
-0.000012000,0,1
-0.000010000,0,0
0.000200000,1,0
0.000202000,1,1
0.000204000,0,1
0.000206000,0,0
0.000208000,1,0
0.000210000,1,1
0.000212000,0,1
0.000214000,0,0
0.000216000,1,0
0.000218000,1,1
0.000220000,0,1
0.000222000,0,0
0.000224000,1,0
0.000226000,1,1
0.000228000,0,1
0.000230000,0,0
0.000232000,1,0
0.000234000,1,1
0.000236000,0,1
0.000238000,0,0
0.000240000,1,0
0.000242000,1,1
0.000244000,0,1
0.000246000,0,0
0.000248000,1,0
0.000250000,1,1
0.000252000,0,1
0.000256000,1,1
0.000258000,1,0
0.000260000,0,0
0.000262000,0,1
0.000264000,1,1
0.000266000,1,0
0.000268000,0,0
0.000272000,1,0
0.000274000,1,1
0.000276000,0,1
0.000278000,0,0
0.000280000,1,0
0.000282000,1,1
0.000284000,0,1
0.000288000,1,1
0.000290000,1,0
0.000292000,0,0
0.000294000,0,1
0.000296000,1,1
0.000298000,1,0
0.000300000,0,0
0.000302000,0,1
0.000304000,1,1
0.000306000,1,0
0.000308000,0,0
0.000312000,1,0
0.000314000,1,1
0.000316000,0,1
0.000318000,0,0
0.000320000,1,0
0.000322000,1,1
0.000324000,0,1
0.000326000,0,0
0.000328000,1,0
0.000330000,1,1
0.000332000,0,1
0.000334000,0,0
0.000336000,1,0
0.000338000,1,1
0.000340000,0,1
0.000342000,0,0
0.000344000,1,0
0.000346000,1,1
0.000348000,0,1
0.000352000,1,1
0.000354000,1,0
0.000356000,0,0
0.000360000,1,0
0.000362000,1,1
0.000364000,0,1
0.000368000,1,1
0.000370000,1,0
0.000372000,0,0
0.000374000,0,1
0.000376000,1,1
0.000378000,1,0
0.000380000,0,0
0.000384000,1,0
0.000386000,1,1
0.000388000,0,1
0.000390000,0,0
0.000600000,1,0
0.000602000,1,1
0.000604000,0,1
0.000606000,0,0
0.000608000,1,0
0.000610000,1,1
0.000612000,0,1
0.000614000,0,0
0.000616000,1,0
0.000618000,1,1
0.000620000,0,1
0.000622000,0,0
0.000624000,1,0
0.000626000,1,1
0.000628000,0,1
0.000630000,0,0
0.000632000,1,0
0.000634000,1,1
0.000636000,0,1
0.000638000,0,0
0.000640000,1,0
0.000642000,1,1
0.000644000,0,1
0.000648000,1,1
0.000650000,1,0
0.000652000,0,0
0.000656000,1,0
0.000658000,1,1
0.000660000,0,1
0.000662000,0,0
0.000664000,1,0
0.000666000,1,1
0.000668000,0,1
0.000672000,1,1
0.000674000,1,0
0.000676000,0,0
0.000680000,1,0
0.000682000,1,1
0.000684000,0,1
0.000686000,0,0
0.000688000,1,0
0.000690000,1,1
0.000692000,0,1
0.000696000,1,1
0.000698000,1,0
0.000700000,0,0
0.000704000,1,0
0.000706000,1,1
0.000708000,0,1
0.000710000,0,0
0.000712000,1,0
0.000714000,1,1
0.000716000,0,1
0.000720000,1,1
0.000722000,1,0
0.000724000,0,0
0.000728000,1,0
0.000730000,1,1
0.000732000,0,1
0.000734000,0,0
0.000736000,1,0
0.000738000,1,1
0.000740000,0,1
0.000744000,1,1
0.000746000,1,0
0.000748000,0,0
0.000752000,1,0
0.000754000,1,1
0.000756000,0,1
0.000758000,0,0
0.000760000,1,0
0.000762000,1,1
0.000764000,0,1
0.000766000,0,0
0.000768000,1,0
0.000770000,1,1
0.000772000,0,1
0.000774000,0,0
0.000776000,1,0
0.000778000,1,1
0.000780000,0,1
0.000782000,0,0
0.000784000,1,0
0.000786000,1,1
0.000788000,0,1
0.000790000,0,0
0.001000000,1,0
0.001002000,1,1
0.001004000,0,1
0.001006000,0,0
0.001008000,1,0
0.001010000,1,1
0.001012000,0,1
0.001014000,0,0
0.001016000,1,0
0.001018000,1,1
0.001020000,0,1
0.001022000,0,0
0.001024000,1,0
0.001026000,1,1
0.001028000,0,1
0.001030000,0,0
0.001032000,1,0
0.001034000,1,1
0.001036000,0,1
0.001038000,0,0
0.001040000,1,0
0.001042000,1,1
0.001044000,0,1
0.001046000,0,0
0.001048000,1,0
0.001050000,1,1
0.001052000,0,1
0.001054000,0,0
0.001056000,1,0
0.001058000,1,1
0.001060000,0,1
0.001062000,0,0
0.001064000,1,0
0.001066000,1,1
0.001068000,0,1
0.001072000,1,1
0.001074000,1,0
0.001076000,0,0
0.001078000,0,1
0.001080000,1,1
0.001082000,1,0
0.001084000,0,0
0.001086000,0,1
0.001088000,1,1
0.001090000,1,0
0.001092000,0,0
0.001094000,0,1
0.001096000,1,1
0.001098000,1,0
0.001100000,0,0
0.001102000,0,1
0.001104000,1,1
0.001106000,1,0
0.001108000,0,0
0.001110000,0,1
0.001112000,1,1
0.001114000,1,0
0.001116000,0,0
0.001120000,1,0
0.001122000,1,1
0.001124000,0,1
0.001126000,0,0
0.001128000,1,0
0.001130000,1,1
0.001132000,0,1
0.001134000,0,0
0.001136000,1,0
0.001138000,1,1
0.001140000,0,1
0.001142000,0,0
0.001144000,1,0
0.001146000,1,1
0.001148000,0,1
0.001150000,0,0
0.001152000,1,0
0.001154000,1,1
0.001156000,0,1
0.001158000,0,0
0.001160000,1,0
0.001162000,1,1
0.001164000,0,1
0.001166000,0,0
0.001168000,1,0
0.001170000,1,1
0.001172000,0,1
0.001174000,0,0
0.001176000,1,0
0.001178000,1,1
0.001180000,0,1
0.001182000,0,0
0.001184000,1,0
0.001186000,1,1
0.001188000,0,1
0.001190000,0,0
0.001400000,1,0
0.001402000,1,1
0.001404000,0,1
0.001406000,0,0
0.001408000,1,0
0.001410000,1,1
0.001412000,0,1
0.001414000,0,0
0.001416000,1,0
0.001418000,1,1
0.001420000,0,1
0.001422000,0,0
0.001424000,1,0
0.001426000,1,1
0.001428000,0,1
0.001430000,0,0
0.001432000,1,0
0.001434000,1,1
0.001436000,0,1
0.001438000,0,0
0.001440000,1,0
0.001442000,1,1
0.001444000,0,1
0.001446000,0,0
0.001448000,1,0
0.001450000,1,1
0.001452000,0,1
0.001456000,1,1
0.001458000,1,0
0.001460000,0,0
0.001462000,0,1
0.001464000,1,1
0.001466000,1,0
0.001468000,0,0
0.001472000,1,0
0.001474000,1,1
0.001476000,0,1
0.001480000,1,1
0.001482000,1,0
0.001484000,0,0
0.001486000,0,1
0.001488000,1,1
0.001490000,1,0
0.001492000,0,0
0.001496000,1,0
0.001498000,1,1
0.001500000,0,1
0.001502000,0,0
0.001504000,1,0
0.001506000,1,1
0.001508000,0,1
0.001512000,1,1
0.001514000,1,0
0.001516000,0,0
0.001520000,1,0
0.001522000,1,1
0.001524000,0,1
0.001528000,1,1
0.001530000,1,0
0.001532000,0,0
0.001536000,1,0
0.001538000,1,1
0.001540000,0,1
0.001542000,0,0
0.001544000,1,0
0.001546000,1,1
0.001548000,0,1
0.001552000,1,1
0.001554000,1,0
0.001556000,0,0
0.001558000,0,1
0.001560000,1,1
0.001562000,1,0
0.001564000,0,0
0.001566000,0,1
0.001568000,1,1
0.001570000,1,0
0.001572000,0,0
0.001574000,0,1
0.001576000,1,1
0.001578000,1,0
0.001580000,0,0
0.001800000,1,0
0.001802000,1,1
0.001804000,0,1
0.001806000,0,0
0.001808000,1,0
0.001810000,1,1
0.001812000,0,1
0.001814000,0,0
0.001816000,1,0
0.001818000,1,1
0.001820000,0,1
0.001822000,0,0
0.001824000,1,0
0.001826000,1,1
0.001828000,0,1
0.001830000,0,0
0.001832000,1,0
0.001834000,1,1
0.001836000,0,1
0.001838000,0,0
0.001840000,1,0
0.001842000,1,1
0.001844000,0,1
0.001848000,1,1
0.001850000,1,0
0.001852000,0,0
0.001856000,1,0
0.001858000,1,1
0.001860000,0,1
0.001864000,1,1
0.001866000,1,0
0.001868000,0,0
0.001870000,0,1
0.001872000,1,1
0.001874000,1,0
0.001876000,0,0
0.001880000,1,0
0.001882000,1,1
0.001884000,0,1
0.001886000,0,0
0.001888000,1,0
0.001890000,1,1
0.001892000,0,1
0.001896000,1,1
0.001898000,1,0
0.001900000,0,0
0.001902000,0,1
0.001904000,1,1
0.001906000,1,0
0.001908000,0,0
0.001912000,1,0
0.001914000,1,1
0.001916000,0,1
0.001920000,1,1
0.001922000,1,0
0.001924000,0,0
0.001928000,1,0
0.001930000,1,1
0.001932000,0,1
0.001936000,1,1
0.001938000,1,0
0.001940000,0,0
0.001942000,0,1
0.001944000,1,1
0.001946000,1,0
0.001948000,0,0
0.001952000,1,0
0.001954000,1,1
0.001956000,0,1
0.001960000,1,1
0.001962000,1,0
0.001964000,0,0
0.001968000,1,0
0.001970000,1,1
0.001972000,0,1
0.001974000,0,0
0.001976000,1,0
0.001978000,1,1
0.001980000,0,1
0.001982000,0,0
0.001984000,1,0
0.001986000,1,1
0.001988000,0,1
0.001990000,0,0
0.002197000,0,0
