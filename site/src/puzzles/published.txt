August 1
houses: Ada carrot for garlic, Ben corn for radish, Cy garlic for peas, Dot radish for tomato, Eli peas for carrot, Fay tomato for corn
paths: 0-1 0-2 1-3 2-4 3-5 4-5 0-6 1-6 2-6 3-6 4-6 5-6
places: -133,-224 132,-227 -259,2 256,6 -126,217 126,221 -2,8

August 2
houses: Ada radish for eggplant/garlic, Ben tomato for corn/garlic, Cy eggplant for tomato/radish, Dot corn for eggplant/carrot, Eli garlic for tomato/eggplant, Fay carrot for eggplant/garlic
paths: 0-1 0-2 1-3 2-4 3-5 4-5 0-6 1-6 2-6 3-6 4-6 5-6
places: -121,-222 133,-214 -255,6 263,-8 -139,223 131,220 -8,-2

August 3
houses: Ada peas for tomato/radish, Ben corn for tomato/eggplant, Cy radish for carrot/peas, Dot tomato for eggplant/carrot, Eli carrot for eggplant/radish, Fay eggplant for tomato/corn
paths: 0-1 0-2 1-3 2-4 3-5 4-5 0-6 1-6 2-6 3-6 4-6 5-6
places: -126,-221 134,-211 -268,-7 252,5 -138,222 130,219 2,-3

August 4
houses: Ada radish for garlic, Ben corn for carrot/radish, Cy eggplant for corn/garlic, Dot carrot for eggplant/garlic, Eli garlic for tomato/eggplant, Fay corn for tomato/garlic, Gus eggplant for tomato/carrot, Hal tomato for corn/eggplant
paths: 0-1 1-2 0-3 1-4 2-4 2-5 4-5 3-6 4-7 5-7 4-8 6-8 7-8 0-9 1-9 3-9 4-9 6-9 8-9
places: -259,-217 9,-209 269,-219 -395,-5 126,-1 386,2 -265,218 267,221 -9,216 -135,4

August 5
houses: Ada carrot for corn, Ben corn for eggplant/peas, Cy garlic for corn/eggplant, Dot carrot for tomato/corn, Eli corn for eggplant/carrot, Fay peas for corn/garlic, Gus tomato for corn/carrot, Hal eggplant for tomato/corn
paths: 0-1 1-2 0-3 0-4 1-4 3-4 2-5 3-6 4-6 5-7 4-8 6-8 7-8 1-9 2-9 4-9 5-9 7-9 8-9
places: -262,-220 -1,-219 256,-211 -396,3 -138,-1 393,9 -253,215 266,222 -3,217 132,-8

August 6
houses: Ada eggplant for peas/radish, Ben carrot for garlic/radish, Cy peas for eggplant/garlic, Dot eggplant for carrot/peas, Eli radish for eggplant/carrot, Fay garlic for eggplant/peas, Gus garlic for corn/eggplant, Hal corn for carrot/garlic
paths: 0-2 0-3 2-3 1-4 2-5 3-5 3-6 5-6 4-7 6-7 1-8 4-8 6-8 7-8 0-9 1-9 3-9 8-9
places: -269,-212 264,-218 -381,-2 -125,7 393,-7 -257,210 4,215 267,220 138,-2 -1,-226

August 7
houses: Ada peas for carrot/radish, Ben carrot for tomato/peas, Cy eggplant for tomato/radish, Dot tomato for eggplant/garlic, Eli garlic for tomato/carrot, Fay tomato for eggplant/radish, Gus radish for tomato/eggplant, Hal eggplant for tomato/radish
paths: 0-2 1-3 1-4 3-4 2-5 3-6 5-6 3-7 4-7 6-7 0-8 2-8 3-8 5-8 6-8 0-9 1-9 3-9
places: -268,-215 252,-218 -387,4 133,7 398,-5 -265,211 -2,226 259,213 -126,-3 -4,-211

August 8
houses: Ada carrot for corn/garlic, Ben garlic for eggplant/carrot, Cy eggplant for carrot/peas, Dot corn for carrot/radish, Eli carrot for eggplant/radish, Fay tomato for eggplant/garlic, Gus radish for corn/eggplant, Hal eggplant for tomato/carrot, Ivy peas for tomato/carrot, Jo tomato for carrot/garlic
paths: 1-2 0-3 0-4 3-4 2-5 3-6 4-6 4-7 6-7 7-8 5-9 8-9 0-10 1-10 4-10 4-11 7-11 10-11 1-12 2-12 5-12 8-12 9-12 11-12
places: -390,-214 122,-225 390,-226 -524,4 -264,-7 514,6 -396,223 -132,221 136,222 396,215 -126,-222 -7,6 258,-8

August 9
houses: Ada radish for tomato/eggplant, Ben radish for eggplant/carrot, Cy eggplant for corn/radish, Dot tomato for eggplant/peas, Eli eggplant for garlic, Fay corn for eggplant/carrot, Gus peas for tomato/eggplant, Hal corn for garlic/radish, Ivy carrot for corn/garlic, Jo garlic for corn/radish
paths: 1-2 0-3 0-4 3-4 2-5 3-6 4-6 4-7 6-7 7-8 5-9 8-9 2-10 5-10 8-10 9-10 1-11 4-11 7-11 8-11 10-11 0-12 1-12 4-12 11-12
places: -395,-217 124,-223 396,-216 -526,5 -259,-3 517,8 -391,214 -138,222 130,210 392,213 265,0 8,9 -139,-224

August 10
houses: Ada garlic for corn/peas, Ben corn for peas/radish, Cy radish for carrot/peas, Dot carrot for eggplant/peas, Eli radish for peas/garlic, Fay peas for eggplant/radish, Gus tomato for peas/radish, Hal garlic for eggplant/peas, Ivy eggplant for tomato/garlic, Jo peas for tomato/eggplant
paths: 0-1 1-2 2-3 0-4 0-5 1-5 4-5 3-6 4-7 5-7 5-8 7-8 6-9 2-10 5-10 8-10 2-11 3-11 6-11 9-11 10-11 8-12 9-12 10-12 11-12
places: -388,-217 -133,-209 132,-215 394,-220 -513,4 -257,5 522,9 -390,222 -138,213 396,211 2,6 258,0 138,227

August 11
houses: Ada garlic for tomato/corn, Ben corn for peas/garlic, Cy radish for eggplant/carrot, Dot radish for peas/garlic, Eli peas for tomato/radish, Fay carrot for peas/radish, Gus eggplant for carrot/peas, Hal tomato for peas/garlic, Ivy garlic for peas/radish, Jo peas for eggplant/carrot
paths: 0-1 0-3 1-4 2-5 4-5 2-6 5-6 3-7 4-8 7-8 5-9 6-9 0-10 3-10 4-10 7-10 8-10 4-11 5-11 8-11 9-11 1-12 2-12 4-12 5-12
places: -385,-209 -132,-210 385,-212 -521,6 8,-5 265,-3 529,-6 -390,210 -134,213 392,225 -258,9 133,226 125,-209

August 12
houses: Ada garlic for tomato/eggplant, Ben tomato for corn/eggplant, Cy tomato for corn/peas, Dot eggplant for garlic/radish, Eli eggplant for peas/garlic, Fay corn for tomato/peas, Gus peas for corn/carrot, Hal radish for tomato/corn, Ivy peas for tomato/radish, Jo carrot for corn/peas
paths: 1-2 0-3 0-4 3-4 1-5 2-5 2-6 5-6 3-7 4-7 5-8 5-9 6-9 8-9 0-10 1-10 4-10 1-11 4-11 5-11 8-11 10-11 4-12 7-12 11-12
places: -386,-212 139,-223 394,-218 -518,-2 -254,4 256,9 524,-4 -397,219 137,220 395,214 -125,-216 6,0 -124,225

August 13
houses: Ada carrot for tomato/garlic/radish, Ben tomato for carrot/garlic/radish, Cy garlic for eggplant/peas/radish, Dot peas for eggplant/garlic/radish, Eli peas for tomato/garlic/radish, Fay garlic for tomato/carrot/radish, Gus radish for corn/peas/garlic, Hal corn for peas/radish, Ivy tomato for peas/garlic, Jo radish for tomato/peas/garlic, Kit eggplant for corn/garlic/radish, Lou corn for eggplant/radish
paths: 0-1 1-2 0-4 1-5 2-5 3-6 3-7 6-7 4-8 5-9 8-9 6-11 7-11 10-11 5-12 10-12 2-13 5-13 6-13 10-13 12-13 3-14 6-14 13-14 0-15 1-15 4-15 5-15 8-15 9-15
places: -525,-215 -258,-221 -8,-215 514,-219 -658,-2 -139,1 395,-3 648,1 -515,219 -269,224 261,217 523,214 9,211 122,-8 255,-222 -395,8

August 14
houses: Ada garlic for corn/eggplant/carrot, Ben garlic for corn/carrot/radish, Cy carrot for corn/radish, Dot peas for corn/eggplant/radish, Eli corn for carrot/garlic/radish, Fay radish for carrot/peas/garlic, Gus corn for tomato/carrot/peas, Hal eggplant for corn/peas, Ivy eggplant for corn/garlic/radish, Jo carrot for peas/garlic/radish, Kit peas for corn/carrot/radish, Lou tomato for corn/peas
paths: 0-1 1-2 0-4 3-6 3-7 6-7 4-8 6-10 9-10 6-11 7-11 10-11 2-12 3-12 6-12 2-13 5-13 6-13 9-13 10-13 12-13 5-14 8-14 9-14 0-15 1-15 4-15 5-15 8-15 14-15
places: -511,-218 -252,-225 -7,-210 521,-227 -647,-4 -138,-3 393,7 659,6 -529,216 -6,227 267,214 514,213 260,-225 137,-9 -257,212 -383,0

August 15
houses: Ada corn for tomato/garlic/radish, Ben tomato for corn/garlic/radish, Cy eggplant for peas/garlic/radish, Dot radish for corn/garlic, Eli radish for corn/carrot/garlic, Fay garlic for tomato/eggplant/peas, Gus peas for eggplant/garlic, Hal garlic for radish, Ivy corn for carrot/garlic/radish, Jo carrot for tomato/garlic/radish, Kit tomato for eggplant/garlic/radish, Lou peas for tomato/garlic
paths: 0-3 0-4 3-4 2-5 2-6 5-6 3-7 4-7 4-8 7-8 8-9 5-10 9-10 5-11 6-11 10-11 1-12 2-12 5-12 1-13 5-13 10-13 12-13 0-14 4-14 1-15 4-15 9-15 13-15 14-15
places: -520,-218 7,-209 511,-213 -645,5 -393,0 385,7 651,7 -529,220 -261,224 8,211 256,219 521,221 262,-212 124,7 -268,-227 -121,2

August 16
houses: Ada corn for garlic/radish, Ben garlic for eggplant/peas/radish, Cy peas for corn/eggplant/radish, Dot tomato for corn/peas/radish, Eli radish for tomato/corn/eggplant, Fay eggplant for corn/garlic/radish, Gus radish for eggplant/carrot/peas, Hal peas for garlic/radish, Ivy garlic for eggplant/peas/radish, Jo corn for eggplant/peas/radish, Kit eggplant for corn/carrot/radish, Lou carrot for peas/radish
paths: 0-1 0-3 0-4 1-4 3-4 2-6 3-7 4-7 4-8 7-8 5-9 9-10 6-11 10-11 1-12 5-12 2-13 5-13 12-13 2-14 5-14 6-14 10-14 11-14 1-15 4-15 8-15 9-15 12-15
places: -518,-226 -261,-223 516,-221 -650,3 -390,0 121,5 645,1 -512,219 -260,220 9,213 258,227 513,221 -5,-210 252,-214 397,-9 -126,5

August 17
houses: Ada eggplant for peas/garlic/radish, Ben radish for corn/eggplant/garlic, Cy tomato for corn/radish, Dot radish for tomato/eggplant/peas, Eli peas for corn/garlic/radish, Fay peas for corn/garlic/radish, Gus corn for tomato/peas/garlic, Hal corn for tomato/carrot, Ivy tomato for peas/garlic/radish, Jo garlic for corn/peas/radish, Kit garlic for corn/peas, Lou carrot for corn
paths: 1-2 0-3 0-4 3-4 4-5 1-6 2-6 2-7 6-7 3-8 4-8 5-9 8-9 6-10 6-11 7-11 10-11 0-12 4-12 5-12 1-13 12-13 1-14 5-14 6-14 10-14 13-14 5-15 9-15 10-15 14-15
places: -516,-217 264,-211 529,-216 -652,-6 -390,0 -139,6 391,-3 659,7 -522,220 -253,222 267,219 514,221 -259,-209 4,-209 128,3 -1,216

August 18
houses: Ada peas for eggplant/radish, Ben carrot for corn/radish, Cy corn for eggplant/carrot, Dot tomato for peas/garlic, Eli eggplant for tomato/carrot, Fay radish for corn/eggplant, Gus corn for eggplant/carrot, Hal eggplant for tomato/radish, Ivy tomato for carrot/radish, Jo garlic for tomato/carrot, Kit garlic for tomato, Lou carrot for eggplant/garlic, Mae radish for tomato/garlic
paths: 1-2 0-3 0-4 3-4 1-5 4-5 1-6 2-6 5-6 2-7 6-7 4-8 5-8 5-9 6-9 8-9 8-11 10-11 0-13 4-13 5-13 6-14 7-14 9-14 12-14 12-15 14-15 8-16 11-16 15-16 3-17 4-17 8-17 10-17 11-17
places: -396,-331 139,-324 397,-325 -521,-111 -254,-109 -7,-118 268,-113 513,-111 -138,114 138,102 -516,321 -256,333 512,324 -136,-327 392,113 255,319 -4,320 -388,113

August 19
houses: Ada eggplant for peas/garlic, Ben radish for tomato/garlic, Cy garlic for corn/radish, Dot carrot for eggplant/radish, Eli tomato for peas/garlic, Fay tomato for carrot/radish, Gus garlic for peas/radish, Hal radish for carrot/garlic, Ivy carrot for tomato/corn, Jo corn for tomato/garlic, Kit peas for corn/garlic, Lou corn for eggplant/garlic, Mae eggplant for corn/radish
paths: 0-1 0-3 2-4 3-5 5-6 4-7 5-8 5-9 6-9 8-9 6-10 9-10 10-11 7-12 11-12 0-13 3-13 5-13 6-13 2-14 4-14 7-14 6-15 7-15 10-15 11-15 14-15 1-16 2-16 14-16 1-17 13-17 14-17 15-17
places: -391,-336 -127,-331 390,-333 -525,-115 519,-102 -387,102 -124,109 389,103 -520,326 -269,336 -5,329 251,336 516,334 -268,-104 257,-103 127,108 128,-331 -4,-116

August 20
houses: Ada peas for eggplant/radish, Ben peas for carrot/radish, Cy garlic for peas/radish, Dot eggplant for corn/radish, Eli radish for carrot/peas, Fay radish for corn/eggplant, Gus eggplant for garlic/radish, Hal corn for carrot/garlic, Ivy tomato for carrot/radish, Jo carrot for corn/radish, Kit carrot for tomato/corn, Lou garlic for tomato/eggplant, Mae corn for eggplant/garlic
paths: 0-1 0-3 0-4 1-4 3-4 2-5 2-6 5-6 3-7 4-7 5-8 7-9 8-10 8-11 10-11 11-12 1-13 2-13 5-13 5-14 6-14 8-14 11-14 12-14 7-15 9-15 4-16 7-16 8-16 10-16 15-16 4-17 5-17 8-17 13-17 16-17
places: -384,-324 -128,-332 396,-334 -518,-113 -260,-108 265,-106 520,-107 -396,114 139,105 -527,334 7,336 266,326 528,321 136,-327 386,108 -252,326 -127,112 7,-100

August 21
houses: Ada tomato for corn/garlic, Ben corn for eggplant/garlic, Cy peas for corn/garlic, Dot garlic for tomato/peas, Eli corn for tomato/radish, Fay carrot for peas/radish, Gus tomato for peas/radish, Hal radish for eggplant/carrot, Ivy carrot for corn/eggplant, Jo garlic for carrot/radish, Kit eggplant for carrot/radish, Lou radish for corn/peas, Mae peas for carrot/radish
paths: 0-1 1-2 2-3 0-4 2-5 2-6 3-6 5-6 3-7 6-7 4-8 8-9 10-11 11-12 8-13 9-13 10-13 5-14 6-14 10-14 11-14 5-15 8-15 10-15 13-15 14-15 0-16 1-16 4-16 8-16 15-16 6-17 7-17 11-17 12-17 14-17
places: -384,-332 -133,-321 133,-322 398,-324 -521,-101 5,-116 260,-101 511,-118 -392,109 -513,328 -4,332 266,330 511,320 -261,324 128,105 -128,105 -256,-104 384,107

August 22
houses: Ada eggplant for corn/garlic, Ben radish for tomato/garlic, Cy peas for tomato/radish, Dot garlic for eggplant/peas, Eli garlic for corn/carrot, Fay corn for tomato/eggplant, Gus tomato for eggplant/peas, Hal carrot for tomato/eggplant, Ivy peas for carrot/garlic, Jo carrot for eggplant/peas, Kit eggplant for tomato/corn, Lou tomato for corn/peas, Mae corn for tomato/peas
paths: 1-2 0-3 0-4 3-4 1-5 1-6 2-6 2-7 6-7 3-8 8-9 8-10 9-10 11-12 6-13 7-13 11-13 12-13 6-14 11-14 13-14 4-15 5-15 8-15 10-15 10-16 11-16 14-16 15-16 0-17 1-17 4-17 5-17
places: -394,-335 126,-336 399,-328 -514,-100 -253,-109 -4,-102 253,-104 512,-101 -381,106 -529,336 -255,319 265,318 515,324 384,114 130,107 -135,117 -2,320 -121,-327

August 23
houses: Ada garlic for tomato/corn/peas, Ben tomato for corn/peas/radish, Cy radish for tomato/eggplant, Dot tomato for carrot/garlic/radish, Eli radish for tomato/corn/peas, Fay garlic for eggplant/radish, Gus eggplant for tomato/garlic/radish, Hal carrot for tomato/eggplant/radish, Ivy peas for tomato/corn/carrot, Jo corn for tomato/peas/garlic, Kit peas for tomato/eggplant/radish, Lou radish for corn, Mae corn for eggplant/carrot/radish, Ned carrot for corn/peas, Oz eggplant for corn/peas
paths: 0-2 0-3 2-3 3-4 2-5 2-6 3-6 5-6 3-7 4-7 6-7 4-8 7-8 9-10 5-11 6-11 6-12 7-12 11-12 7-13 8-13 12-13 9-14 10-14 8-15 9-15 14-15 1-16 4-16 0-17 3-17 4-17 16-17 1-18 9-18 10-18 1-19 4-19 8-19 16-19 18-19
places: -391,-321 397,-327 -527,-115 -262,-106 3,-111 -642,102 -389,103 -124,102 131,107 383,116 643,110 -516,326 -251,333 5,336 513,323 263,334 134,-329 -139,-331 525,-113 262,-107

August 24
houses: Ada eggplant for corn/carrot/radish, Ben radish for eggplant/garlic, Cy carrot for corn/peas/radish, Dot corn for tomato/carrot, Eli carrot for corn/eggplant/garlic, Fay garlic for tomato/carrot/radish, Gus peas for tomato/corn/eggplant, Hal corn for carrot/peas/radish, Ivy peas for tomato/carrot/garlic, Jo tomato for peas/garlic, Kit tomato for corn/peas, Lou eggplant for corn/peas/garlic, Mae radish for corn/eggplant/carrot, Ned peas for tomato/eggplant/radish, Oz garlic for tomato/eggplant
paths: 0-1 1-2 2-3 0-4 1-4 1-5 2-5 4-5 2-6 3-6 4-8 5-8 5-9 6-9 8-9 6-10 9-10 10-11 7-12 8-13 9-13 10-14 11-14 9-15 10-15 14-15 3-16 6-16 10-16 11-16 7-17 12-17 12-18 13-18 17-18 0-19 4-19 7-19 17-19
places: -390,-321 -132,-331 128,-334 399,-336 -268,-103 -1,-104 260,-109 -641,106 -122,103 121,114 392,108 643,114 -511,330 7,327 523,318 260,329 518,-117 -396,112 -252,336 -522,-107

August 25
houses: Ada radish for tomato/eggplant/garlic, Ben eggplant for tomato/carrot, Cy garlic for tomato/corn/carrot, Dot tomato for corn/carrot/radish, Eli garlic for carrot/peas/radish, Fay tomato for eggplant/carrot/radish, Gus peas for carrot/garlic, Hal carrot for tomato/eggplant/peas, Ivy radish for eggplant/carrot, Jo corn for tomato/carrot/radish, Kit carrot for corn/garlic/radish, Lou peas for eggplant/carrot, Mae eggplant for tomato/carrot/radish, Ned tomato for corn/eggplant/radish, Oz corn for tomato/carrot/radish
paths: 0-1 2-3 0-4 1-5 2-5 4-6 4-7 6-7 5-8 8-9 9-10 6-11 7-11 7-12 11-12 12-13 9-14 10-14 0-15 1-15 5-15 7-15 2-16 3-16 8-16 9-16 3-17 9-17 10-17 16-17 8-18 9-18 13-18 14-18 5-19 7-19 8-19 12-19 13-19 15-19
places: -394,-319 -133,-332 127,-334 385,-325 -516,-107 -1,-118 -645,112 -389,115 127,106 384,108 651,104 -527,336 -261,330 0,336 519,335 -254,-104 264,-114 512,-110 251,332 -125,111

August 26
houses: Ada carrot for corn/peas/garlic, Ben garlic for corn/carrot/peas, Cy garlic for corn/eggplant/carrot, Dot eggplant for garlic/radish, Eli peas for tomato/corn/garlic, Fay radish for eggplant/peas/garlic, Gus eggplant for peas/radish, Hal tomato for carrot, Ivy carrot for tomato/peas/garlic, Jo corn for tomato/carrot/garlic, Kit garlic for tomato/corn/peas, Lou peas for corn/garlic/radish, Mae radish for corn/peas, Ned tomato for corn/carrot/garlic, Oz corn for peas/radish
paths: 0-1 1-2 2-3 0-4 3-5 3-6 5-6 4-7 4-8 7-8 8-9 5-10 9-10 5-11 6-11 10-11 6-12 11-12 7-13 8-13 11-14 12-14 9-15 10-15 10-16 11-16 14-16 9-17 13-17 15-17 2-18 5-18 9-18 10-18 0-19 1-19 4-19 8-19 9-19 18-19
places: -393,-323 -139,-333 134,-333 383,-324 -523,-103 262,-113 518,-102 -645,107 -395,109 -130,107 137,100 397,106 654,102 -526,323 515,324 1,323 256,322 -266,327 9,-106 -263,-106

August 27
houses: Ada tomato for carrot/peas/radish, Ben radish for tomato/corn, Cy radish for corn/carrot/garlic, Dot garlic for corn/carrot, Eli peas for tomato/eggplant/carrot, Fay corn for eggplant/peas/garlic, Gus carrot for tomato/corn/radish, Hal corn for eggplant/peas/garlic, Ivy carrot for tomato/corn/eggplant, Jo eggplant for tomato/corn/peas, Kit peas for corn/eggplant/carrot, Lou garlic for corn/eggplant/peas, Mae eggplant for corn/carrot/peas, Ned tomato for eggplant/carrot/peas, Oz carrot for peas
paths: 0-1 1-2 2-3 0-4 1-4 1-5 2-5 4-5 2-6 3-6 5-6 3-7 6-7 6-9 7-9 7-10 9-10 8-11 11-12 9-13 9-14 10-14 13-14 4-15 5-15 12-15 5-16 6-16 9-16 13-16 8-17 11-17 12-17 15-17 0-18 4-18 8-18 17-18 13-19 15-19 16-19
places: -393,-331 -125,-324 128,-318 383,-330 -268,-111 0,-113 255,-108 518,-107 -656,110 392,107 656,103 -519,336 -258,331 260,335 512,320 -139,113 133,101 -386,108 -511,-110 -3,333

August 28
houses: Ada tomato for peas, Ben radish for tomato/corn/garlic, Cy corn for tomato/garlic, Dot peas for corn/garlic/radish, Eli tomato for corn/peas/radish, Fay carrot for tomato/corn/radish, Gus garlic for tomato/peas/radish, Hal corn for tomato/carrot/radish, Ivy tomato for carrot/garlic/radish, Jo garlic for eggplant/carrot/radish, Kit radish for tomato/carrot/garlic, Lou carrot for corn/peas, Mae peas for tomato/corn/carrot, Ned eggplant for tomato/garlic, Oz eggplant for garlic, Pia garlic for eggplant/radish
paths: 1-2 2-3 0-4 1-5 3-6 4-7 6-10 9-10 7-11 7-12 11-12 8-13 9-13 9-14 13-14 10-15 14-15 8-16 12-16 2-17 3-17 6-17 9-17 10-17 0-18 4-18 5-18 7-18 7-19 8-19 12-19 16-19 18-19 0-20 1-20 5-20 18-20 1-21 2-21 5-21 8-21 17-21
places: -521,-322 -2,-332 251,-330 526,-329 -651,-118 -121,-106 643,-118 -515,118 6,103 268,110 518,100 -653,326 -395,321 128,322 397,336 658,330 -139,321 385,-117 -391,-111 -252,100 -257,-332 136,-102

August 29
houses: Ada carrot for garlic/radish, Ben radish for eggplant/garlic, Cy peas for corn, Dot tomato for corn/eggplant/peas, Eli eggplant for tomato/carrot, Fay garlic for carrot/peas/radish, Gus garlic for carrot/peas/radish, Hal eggplant for tomato/corn/radish, Ivy corn for eggplant/carrot/peas, Jo corn for tomato/eggplant/carrot, Kit carrot for tomato/corn/garlic, Lou carrot for tomato/corn/garlic, Mae radish for carrot/peas/garlic, Ned peas for tomato/corn, Oz tomato for corn/carrot/garlic, Pia garlic for tomato/eggplant/carrot
paths: 0-1 1-2 2-3 3-4 0-5 0-6 1-6 5-6 1-7 2-7 2-8 3-8 7-8 4-9 6-10 7-10 9-11 12-13 11-15 3-16 4-16 9-16 11-16 11-17 14-17 15-17 10-18 13-18 14-18 5-19 6-19 10-19 12-19 13-19 8-20 11-20 14-20 17-20 7-21 8-21 10-21 14-21 18-21 20-21
places: -520,-330 -268,-335 -4,-331 253,-321 521,-320 -646,-111 -384,-106 -121,-118 122,-106 658,-118 -253,116 520,102 -647,328 -391,335 138,334 643,333 397,-111 390,326 -136,325 -519,106 253,117 -6,105

August 30
houses: Ada eggplant for tomato/corn/peas, Ben peas for tomato/garlic/radish, Cy corn for peas/radish, Dot corn for eggplant/radish, Eli eggplant for tomato/peas/garlic, Fay tomato for eggplant/carrot/peas, Gus radish for tomato/corn, Hal radish for corn/garlic, Ivy radish for tomato/eggplant/carrot, Jo tomato for eggplant/peas/radish, Kit garlic for tomato/peas/radish, Lou carrot for eggplant, Mae carrot for eggplant/peas/radish, Ned peas for tomato/carrot/garlic, Oz garlic for tomato/carrot/peas, Pia carrot for garlic
paths: 1-2 0-3 0-4 3-4 4-5 1-6 2-6 2-7 6-7 3-8 4-8 5-9 6-10 7-10 8-11 9-12 9-13 12-13 13-14 10-15 14-15 1-16 9-17 10-17 13-17 14-17 1-18 5-18 6-18 9-18 16-18 17-18 11-19 12-19 4-20 5-20 8-20 9-20 12-20 19-20 0-21 4-21 5-21 16-21
places: -520,-331 265,-327 526,-321 -659,-109 -393,-107 -139,-106 384,-112 645,-109 -517,113 -1,111 528,106 -657,334 -125,320 139,324 395,329 654,326 4,-326 254,105 128,-104 -398,335 -258,109 -256,-332

August 31
houses: Ada tomato for eggplant/carrot, Ben carrot for tomato/eggplant/peas, Cy peas for corn/eggplant/garlic, Dot corn for carrot/garlic/radish, Eli garlic for corn/peas/radish, Fay eggplant for carrot/peas/garlic, Gus eggplant for corn/peas/garlic, Hal peas for corn/carrot/radish, Ivy radish for corn/carrot/garlic, Jo tomato for eggplant/peas/garlic, Kit carrot for garlic/radish, Lou corn for tomato/eggplant/garlic, Mae garlic for eggplant/carrot/peas, Ned peas for eggplant/carrot/garlic, Oz radish for tomato/corn/carrot, Pia corn for carrot/peas/radish
paths: 0-1 2-3 3-4 0-5 0-6 1-6 5-6 2-7 3-7 4-8 7-10 9-10 11-12 9-13 12-13 10-14 14-15 3-16 4-16 7-16 8-16 10-16 8-17 10-17 14-17 15-17 16-17 1-18 2-18 6-18 9-18 9-19 10-19 14-19 6-20 12-20 13-20 18-20 5-21 6-21 11-21 12-21 20-21
places: -519,-328 -264,-329 -2,-331 269,-322 514,-336 -641,-101 -383,-104 133,-103 656,-105 -7,112 255,116 -648,328 -391,334 -121,327 394,326 642,324 398,-114 526,107 -123,-113 124,326 -256,111 -516,101
