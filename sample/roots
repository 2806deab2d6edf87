4 2df97433fa166a45a5f5340a5539c76abf1ea4cf8e28bb2ad9c07f0407314de7 909172f1b38a269cbd8b489566778cfb4c3beb918d918b3f069f752cfd32ded7 b9f15ec1914fc5985ca3f10795258033e562448351c2320c385f10a66dab53a4 8e53c2b62182694bdcdc568d963703137a2e234f11f03b7e8b9ddbeb227523f0 0000000000000000000000000000000000000000000000000000000000000000
8 65e6073a08064ce437118ac64bdd5a92e02278571394feb21b809f52a8388dc3 909172f1b38a269cbd8b489566778cfb4c3beb918d918b3f069f752cfd32ded7 b9f15ec1914fc5985ca3f10795258033e562448351c2320c385f10a66dab53a4 0f58df01f596eaf0bea7a0adeb5c672c35c5bae2f677944792f19c35966eb2d4 aa4748dab32c34f88a7ca5a2ab45e76bb034bb403fdd8237882496a0741d6d12
12 e75161d7c9778bb6a98feb302560e4a9eb24d75151c4f63ebab932bb9e166e71 909172f1b38a269cbd8b489566778cfb4c3beb918d918b3f069f752cfd32ded7 2f3017cbd64cb52ed78188b4e93efaa72ad49cd8881553433b3cb844088ac42f ebe989bca891a15a18f0ecea68446d00646b3f72a6f10afff1217c9b0530f38e e17765c6c81167a64f7f77e407f414c2399231d924a1b78b405851461fc0693e
