document,title,revision,file,review_days
GA-100,"General arrangement, 6-inch gate valve",A,drawings/GA-100.txt,
MDS-110,"Material data sheet, forged body",A,drawings/MDS-110.txt,
WPS-200,"Welding procedure, alloy 625 overlay",A,drawings/WPS-200.txt,10
FAT-300,Factory acceptance test procedure,,,21
