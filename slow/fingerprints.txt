1 99 b1f6bd62ac8e9540
100 199 4c6f8682024c27b1
200 299 8baf03a8151e3710
300 399 23626c46afa40a32
400 499 c0322ed69efa93e8
500 599 2d42860b1a051902
600 699 f668e04037adda97
700 799 11086006d3064da1
800 899 dfc322f3f76f63df
900 999 4b0acb651e289b66
1000 1099 81335539278d3ecd
1100 1199 f3f0249b0acc3c19
1200 1299 079a4a1e390e7870
1300 1399 f2f1c48e42050124
1400 1499 3eac8e023d39018a
1500 1599 be3b1df2dcf36b3e
1600 1699 97b64ef7125f819f
1700 1799 3fc57d73fac1436d
1800 1899 72d8ed1315f8dd52
1900 1999 1e6ed031fe8fec8f
2000 2099 ac2cda0e9f9dba58
2100 2199 dc6d7f779df92997
2200 2299 5f9e86250f159ada
2300 2399 5b0f11c749c83a6a
2400 2499 43b92a36179e23a9
2500 2599 252d8ec700569750
2600 2699 48eb32176add88b1
2700 2799 afc0dc796cff7342
2800 2899 7eecebd874058aeb
2900 2999 66225d34c3133f14
3000 3099 547d086fc0697c65
3100 3199 668c72d38862114b
3200 3299 ae848eb1949e2e07
3300 3399 6c30c1f822dd631f
3400 3499 183cf04da0f314aa
3500 3599 fe71247aab06bcf2
3600 3699 df46283bfcee4591
3700 3799 009b86b1076872c3
3800 3899 2ea22e712d167996
3900 3999 8d9d966c56ba4b57
4000 4099 9667b8e433a9c984
4100 4199 453dba30a4abc9b7
4200 4299 6862a1f6c9573984
4300 4399 c0fa55dc696860b6
4400 4499 45a6dbd32e5f98a3
4500 4599 620e24139108fc86
4600 4699 2810144970401af1
4700 4799 c5f744847e50ac7e
4800 4899 4aebac808ab310b7
4900 4999 9d2cd6c0a735aca1
5000 5099 6965bd97ca94e2b9
5100 5199 78d9ce2b6f020ed5
5200 5299 27ba6337a7e51711
5300 5399 e7cfe832e6a7b92e
5400 5499 04c1f4f4adc82f34
5500 5599 e398bdd11bfd8cba
5600 5699 c81bf2de3c1fb3ce
5700 5799 f5e28e049c4abf64
5800 5899 d0e6687a8e25e4d8
5900 5999 d21e7beb8edf7d79
6000 6099 e148de7ca7114396
6100 6199 7e5606a3c3a7294c
6200 6299 4e20b03ef379d913
6300 6399 0291ddd2c49fc13d
6400 6499 ba6598adfd1f2f29
6500 6599 32659a8a8eed559c
6600 6699 ac72a5bb7e40712b
6700 6799 f8246523c5356536
6800 6899 32a6805d8e443cb4
6900 6999 9060e3ebbb42549f
7000 7099 0e363919f865123b
7100 7199 59d2daf5bd2aa99c
7200 7299 54fac8d4f7367503
7300 7399 1a4facb227939d42
7400 7499 56d39ab3d0df5a78
7500 7599 697a3433c789021a
7600 7699 80842937e74dc658
7700 7799 da33e48527305fae
7800 7899 30eac666d0e3edfe
7900 7999 43a1f065460dba9e
8000 8099 dce11f1df6a87d2b
8100 8199 15e9b59edea51cfd
8200 8299 5483ddc4c32c0005
8300 8399 bdc7d67cda2524b7
8400 8499 0596280861f68d9c
8500 8599 b98db79f11b2bf20
8600 8699 2fa203b720aa3b29
8700 8799 ecd9f26ccb79d577
8800 8899 d67605481db112e0
8900 8999 0e658f681ee8cfec
9000 9099 48192b426c42fa76
9100 9199 ed6ba51ec2d36c82
9200 9299 2405f133069353ca
9300 9399 b634816f23c47d7b
9400 9499 19d1dbe33953a275
9500 9599 ec6f826b5693f362
9600 9699 13d8cfec22fab992
9700 9799 1e4ead3eef7940a7
9800 9899 665bf8ec883e6b18
9900 9999 3cdf5f5d7190a776
