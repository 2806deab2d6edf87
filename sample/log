set 1e2feb89414c343c1027c4d1c386bbc4cd613e30d8f16adf91b7584a2265b1f5 value 1
set 7ce42c8218072e8c35bf992dc9e9c616612e7696a6cecc1b78e510617311d8a3 value 2
set b2221a58008a05a6c4647159c324c9859b810e766ec9d28663ca828dd5f4b3b2 value 3
set 51431193e6c3f3391a2b8f1ff1fd42a29755d4c13a902931cd447e35b8b6d8fe value 4
set afbd67f9619699cfe1988ad9f06c144a025b413f8a9a021ea648a7dd06839eb9 value 5
set f06d3fef701966a0c381e88f38c0c8fd8712b8bc076f3787b9d179e06c0fd4f5 value 6
set c2cd789a380208a9ad45f23d3b1a11df587fd2803bab6c398d88348a7eed8d14 value 7
set ec148cb48e73ca47ea90a8f0d66b829e6a8ac4ba05805975ed2f89d94a2f20aa value 8
set be3edc0a1ef2a4f04be03db0dc2574bdb94067edfe175330a11d459a2f978d87 value 9
set 81f9c1f66c0f3459f79b17aeefba91fc803468b6b610a9f7f9270f4eb8b333a8 value 10
set 51431193e6c3f3391a2b8f1ff1fd42a29755d4c13a902931cd447e35b8b6d8fe value 11
set da71144896c8da1964b2d2bc815a47c5f0dfb4a5d8a064df7fd63116e1ea24c4 value 12
