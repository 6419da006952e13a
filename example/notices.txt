喜欢本书请投月票！
