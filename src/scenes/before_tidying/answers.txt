GET /runs
{"items":[{"id":1,"analyst_id":2,"analyst":"Ann","sample":"Flask 1","started_at":"2027-03-01T09:00:00.185102Z","signed_off":true},{"id":2,"analyst_id":2,"analyst":"Ann","sample":"Flask 2","started_at":"2027-03-01T09:00:00.309342Z","signed_off":true},{"id":3,"analyst_id":2,"analyst":"Ann","sample":"Flask 3","started_at":"2027-03-01T09:00:00.399242Z","signed_off":true},{"id":4,"analyst_id":2,"analyst":"Ann","sample":"Flask 4","started_at":"2027-03-01T09:00:00.486112Z","signed_off":true},{"id":5,"analyst_id":2,"analyst":"Ann","sample":"Flask 5","started_at":"2027-03-01T09:00:00.576012Z","signed_off":true},{"id":6,"analyst_id":2,"analyst":"Ann","sample":"Flask 1","started_at":"2027-03-01T09:00:01.102272Z","signed_off":true}]}
GET /runs/6
{"id":6,"version":6,"analyst":{"id":2,"name":"Ann"},"started_at":"2027-03-01T09:00:01.102272Z","setup":{"sample":"Flask 1","analyte":"HCl","titrant":"NaOH","capacity_ml":50.00,"sample_ml":25.00,"titrant_molarity":0.100000,"analyte_moles":1,"titrant_moles":1},"readings":[{"number":1,"kind":"start","ml":0.00,"colour_changed":false,"delivered_ml":0.00},{"number":2,"kind":"addition","ml":10.00,"colour_changed":false,"delivered_ml":10.00},{"number":3,"kind":"addition","ml":20.00,"colour_changed":true,"delivered_ml":20.00}],"segments":[{"from_ml":0.00,"to_ml":20.00}],"results":{"delivered_ml":20.00,"endpoint":{"method":"indicator","ml":20.000,"from_reading":2,"to_reading":3},"analyte_molarity":0.080000},"sign_off":{"instructor":{"id":1,"name":"admin"},"signed_at":"2027-03-01T09:00:01.226512Z"},"amendments":[{"number":1,"author":{"id":2,"name":"Ann"},"reviewed":false,"amended_at":"2027-03-01T09:00:01.267922Z","reason":"Misread","corrections":[{"type":"insert_reading","number":3,"reading":{"kind":"refill","ml":12.00,"colour_changed":false}}],"results":{"delivered_ml":18.00,"endpoint":{"method":"indicator","ml":18.000,"from_reading":3,"to_reading":4},"analyte_molarity":0.072000}},{"number":2,"author":{"id":1,"name":"admin"},"reviewed":true,"amended_at":"2027-03-01T09:00:01.311362Z","reason":"Misread","corrections":[{"type":"replace_reading","number":3,"reading":{"kind":"refill","ml":12.05,"colour_changed":false}}],"results":{"delivered_ml":17.95,"endpoint":{"method":"indicator","ml":17.950,"from_reading":3,"to_reading":4},"analyte_molarity":0.071800}}],"amended":{"setup":{"sample":"Flask 1","analyte":"HCl","titrant":"NaOH","capacity_ml":50.00,"sample_ml":25.00,"titrant_molarity":0.100000,"analyte_moles":1,"titrant_moles":1},"readings":[{"number":1,"kind":"start","ml":0.00,"colour_changed":false,"delivered_ml":0.00},{"number":2,"kind":"addition","ml":10.00,"colour_changed":false,"delivered_ml":10.00},{"number":3,"kind":"refill","ml":12.05,"colour_changed":false,"delivered_ml":10.00},{"number":4,"kind":"addition","ml":20.00,"colour_changed":true,"delivered_ml":17.95}],"segments":[{"from_ml":0.00,"to_ml":10.00},{"from_ml":12.05,"to_ml":20.00}],"results":{"delivered_ml":17.95,"endpoint":{"method":"indicator","ml":17.950,"from_reading":3,"to_reading":4},"analyte_molarity":0.071800}}}
GET /results.csv
﻿run,amendment,is_latest,analyst,started_at,sample,analyte,titrant,capacity_ml,sample_ml,titrant_molarity,analyte_moles,titrant_moles,delivered_ml,endpoint_method,endpoint_ml,analyte_molarity,entered_by,entered_at,reason,reviewed,endpoint_ph
1,0,true,Ann,2027-03-01T09:00:00.185102Z,Flask 1,HCl,NaOH,50.00,25.00,0.100000,1,1,24.50,indicator,24.500,0.098000,admin,2027-03-01T09:00:00.676012Z,,true,
2,0,true,Ann,2027-03-01T09:00:00.309342Z,Flask 2,HCl,NaOH,50.00,25.00,0.100000,1,1,24.55,indicator,24.550,0.098200,admin,2027-03-01T09:00:00.710352Z,,true,
3,0,true,Ann,2027-03-01T09:00:00.399242Z,Flask 3,HCl,NaOH,50.00,25.00,0.100000,1,1,24.60,indicator,24.600,0.098400,admin,2027-03-01T09:00:00.747722Z,,true,
4,0,true,Ann,2027-03-01T09:00:00.486112Z,Flask 4,HCl,NaOH,50.00,25.00,0.100000,1,1,26.00,indicator,26.000,0.104000,admin,2027-03-01T09:00:00.781062Z,,true,
5,0,true,Ann,2027-03-01T09:00:00.576012Z,Flask 5,HCl,NaOH,50.00,25.00,0.100000,1,1,26.05,indicator,26.050,0.104200,admin,2027-03-01T09:00:00.815402Z,,true,
6,0,false,Ann,2027-03-01T09:00:01.102272Z,Flask 1,HCl,NaOH,50.00,25.00,0.100000,1,1,20.00,indicator,20.000,0.080000,admin,2027-03-01T09:00:01.226512Z,,true,
6,1,false,Ann,2027-03-01T09:00:01.102272Z,Flask 1,HCl,NaOH,50.00,25.00,0.100000,1,1,18.00,indicator,18.000,0.072000,Ann,2027-03-01T09:00:01.267922Z,Misread,false,
6,2,true,Ann,2027-03-01T09:00:01.102272Z,Flask 1,HCl,NaOH,50.00,25.00,0.100000,1,1,17.95,indicator,17.950,0.071800,admin,2027-03-01T09:00:01.311362Z,Misread,true,

GET /determinations
{"items":[{"id":1,"analyst_id":2,"analyst":"Ann","sample":"Flask 1","created_at":"2027-03-01T09:00:00.864892Z","signed_off":true},{"id":2,"analyst_id":2,"analyst":"Ann","sample":"Flask 4","created_at":"2027-03-01T09:00:00.923482Z","signed_off":true}]}
GET /determinations/1
{"id":1,"version":15,"analyst":{"id":2,"name":"Ann"},"created_at":"2027-03-01T09:00:00.864892Z","tolerance_ml":0.10,"runs":[{"id":1,"version":3,"titre_ml":24.500},{"id":2,"version":3,"titre_ml":24.550},{"id":3,"version":3,"titre_ml":24.600},{"id":4,"version":3,"titre_ml":26.000},{"id":5,"version":3,"titre_ml":26.050}],"blank":null,"results":{"used":[1,2,3],"mean_ml":24.550,"analyte_molarity":0.098200,"rsd_percent":0.20,"problem":null},"sign_offs":[{"instructor":{"id":1,"name":"admin"},"signed_at":"2027-03-01T09:00:01.033582Z","version":15,"is_current":true,"setup":{"sample":"Flask 1","analyte":"HCl","titrant":"NaOH","capacity_ml":50.00,"sample_ml":25.00,"titrant_molarity":0.100000,"analyte_moles":1,"titrant_moles":1},"runs":[{"id":1,"version":3,"titre_ml":24.500},{"id":2,"version":3,"titre_ml":24.550},{"id":3,"version":3,"titre_ml":24.600},{"id":4,"version":3,"titre_ml":26.000},{"id":5,"version":3,"titre_ml":26.050}],"blank":null,"results":{"used":[1,2,3],"mean_ml":24.550,"analyte_molarity":0.098200,"rsd_percent":0.20,"problem":null}}]}
GET /determinations/2
{"id":2,"version":6,"analyst":{"id":2,"name":"Ann"},"created_at":"2027-03-01T09:00:00.923482Z","tolerance_ml":0.10,"runs":[{"id":4,"version":3,"titre_ml":26.000},{"id":5,"version":3,"titre_ml":26.050}],"blank":null,"results":{"used":[4,5],"mean_ml":26.025,"analyte_molarity":0.104100,"rsd_percent":0.14,"problem":null},"sign_offs":[{"instructor":{"id":1,"name":"admin"},"signed_at":"2027-03-01T09:00:01.081062Z","version":6,"is_current":true,"setup":{"sample":"Flask 4","analyte":"HCl","titrant":"NaOH","capacity_ml":50.00,"sample_ml":25.00,"titrant_molarity":0.100000,"analyte_moles":1,"titrant_moles":1},"runs":[{"id":4,"version":3,"titre_ml":26.000},{"id":5,"version":3,"titre_ml":26.050}],"blank":null,"results":{"used":[4,5],"mean_ml":26.025,"analyte_molarity":0.104100,"rsd_percent":0.14,"problem":null}}]}
GET /determinations.csv
﻿determination,is_current,analyst,sample,analyte,runs,used,tolerance_ml,blank_ml,mean_ml,analyte_molarity,rsd_percent,signed_by,signed_at
1,true,Ann,Flask 1,HCl,1 2 3 4 5,1 2 3,0.10,,24.550,0.098200,0.20,admin,2027-03-01T09:00:01.033582Z
2,true,Ann,Flask 4,HCl,4 5,4 5,0.10,,26.025,0.104100,0.14,admin,2027-03-01T09:00:01.081062Z

