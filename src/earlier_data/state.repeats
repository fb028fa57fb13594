j33anАсТЪюА6LdЌн”ма÷b щuю-AЯl Ми3лA