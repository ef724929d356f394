project,supplier,customer
Havørn phase 2 subsea valves,Fjord Ventil AS,Nordhav Energi ASA
