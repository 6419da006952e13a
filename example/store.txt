@chapter free 第1节
雪下了三天三夜，沈青背着师父留下的舊劍，独自走出了白鹿山的山门。
她在山脚的茶棚里坐到天黑，把那封没有署名的信翻来覆去看了七遍，还是猜不出是谁写的。
渡口的老船家说，江面封冻以前，只剩最后一班船肯往南边去了，要走就得趁早。
喜欢本书请投月票！
@chapter free 第2节
沈青把仅有的五枚铜钱放在船头，回头望了一眼，山上的灯火已经全都灭了。
船到江心，和尚忽然摘下斗笠，露出一张她以为这辈子再也见不到的脸。
@chapter paid 第3节
「信是我写的。」他说，「你师父没有死，他就关在金陵城外的那座塔里。」
