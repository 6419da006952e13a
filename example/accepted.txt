// The store cut this paragraph, and I've agreed to that.
missing [说，江面封冻以前，只剩最后一班船肯往南边去了，要走就得趁早。] [船舱里已经坐了一个戴斗笠的和尚，膝上横着一根铁杖，从头到尾没有抬过一次眼。] []
