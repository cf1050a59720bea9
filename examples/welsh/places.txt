# A sample index, in no order.
Rhyl
Llandudno
Chwilog
Aberystwyth
Login
Ffestiniog
Caerdydd
Tŷ-croes
Llong
Cwmbrân
Rudry
Dolgellau
Felinheli
Y Bala
Llowes
Pwllheli
Conwy
Lôn-las
Llanelli
Machynlleth
Aberdâr
Tywyn
Glyndŵr
Aberdaron
Fron-goch
Llithfaen
Nefyn
Harlech
Aberddawan
Aberdyfi
