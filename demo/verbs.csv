infinitive,present,past,participle
machen,macht,machte,gemacht
sagen,sagt,sagte,gesagt
kaufen,kauft,kaufte,gekauft
arbeiten,arbeitet,arbeitete,gearbeitet
studieren,studiert,studierte,studiert
singen,singt,sang,gesungen
trinken,trinkt,trank,getrunken
bleiben,bleibt,blieb,geblieben
schreiben,schreibt,schrieb,geschrieben
gießen,gießt,goss,gegossen
fließen,fließt,floss,geflossen
sein,ist,war,gewesen
