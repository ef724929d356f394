This stands in for GA-100, revision A.
