// A model railway that a control program in C can drive while the real one is packed away.
