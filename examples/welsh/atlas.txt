# Place names, in the order of a Welsh atlas.
Aberdyfi
Aberddawan
Bethesda
Caerdydd
Cwmbrân
Chwilog
Dolgellau
Felinheli
Fron-goch
Ffestiniog
Glyndŵr
Harlech
Login
Lôn-las
Llandudno
Llanelli
Machynlleth
Nefyn
Ogwr
Pwllheli
Rudry
Rhyl
Tŷ-croes
Tywyn
Y Bala
