# Place names, in order. In three of them, ng is n and g.
Bala
Bangor
Betws-y-coed
Llanberis
Llanelli
Llangefni
Llangollen
Llanidloes
