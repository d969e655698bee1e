# The same village as in village.txt, with the two workshops protected whose pots are tall.
positions: Cửa lò, Giữa dưới, Giữa trên, Sát vách, Nóc lò, Cuối lò

workshop: Lan
needs: 2
prefers: Giữa dưới, Giữa trên, Sát vách, Cửa lò, Nóc lò
protected: no

workshop: Bình
needs: 2
prefers: Giữa trên, Giữa dưới, Cửa lò, Sát vách
too tall for: Giữa trên, Nóc lò
protected: yes

workshop: Hương
needs: 2
prefers: Giữa trên, Sát vách, Giữa dưới, Nóc lò, Cuối lò

workshop: Tuấn
needs: 1
prefers: Giữa dưới, Cửa lò
too tall for: Nóc lò
protected: yes
