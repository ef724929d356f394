step,start,document
Forge bodies,2026-11-23,MDS-110
Weld overlay,2026-11-30,GA-100
Weld overlay,,WPS-200
Pressure test,2027-01-18,GA-100
Pressure test,,FAT-300
