document;revision;returned;verdict;comment_no;comment
MDS-110;A;09.11.2026;approved;;
GA-100;A;12.11.2026;rejected;1;Show the ROV interface class.
GA-100;A;;;2;The dry weight is missing.
