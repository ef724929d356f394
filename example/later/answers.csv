document,revision,comment_no,answer
GA-100,A,1,Class 4 is now shown in view C.
GA-100,A,2,Added to the title block: 1840 kg.
