{"account": [
  {"id":2,"name":"Ann","role":"analyst"}],
"run": [
  {"id":1,"analyst_id":2,"started_at":"2027-03-01T09:00:00.185102+00:00","sample":"Flask 1","analyte":"HCl","titrant":"NaOH","capacity_ml":50.00,"sample_ml":25.00,"titrant_molarity":0.100000,"analyte_moles":1,"titrant_moles":1,"version":3,"endpoint_ph":null},
  {"id":2,"analyst_id":2,"started_at":"2027-03-01T09:00:00.309342+00:00","sample":"Flask 2","analyte":"HCl","titrant":"NaOH","capacity_ml":50.00,"sample_ml":25.00,"titrant_molarity":0.100000,"analyte_moles":1,"titrant_moles":1,"version":3,"endpoint_ph":null},
  {"id":3,"analyst_id":2,"started_at":"2027-03-01T09:00:00.399242+00:00","sample":"Flask 3","analyte":"HCl","titrant":"NaOH","capacity_ml":50.00,"sample_ml":25.00,"titrant_molarity":0.100000,"analyte_moles":1,"titrant_moles":1,"version":3,"endpoint_ph":null},
  {"id":4,"analyst_id":2,"started_at":"2027-03-01T09:00:00.486112+00:00","sample":"Flask 4","analyte":"HCl","titrant":"NaOH","capacity_ml":50.00,"sample_ml":25.00,"titrant_molarity":0.100000,"analyte_moles":1,"titrant_moles":1,"version":3,"endpoint_ph":null},
  {"id":5,"analyst_id":2,"started_at":"2027-03-01T09:00:00.576012+00:00","sample":"Flask 5","analyte":"HCl","titrant":"NaOH","capacity_ml":50.00,"sample_ml":25.00,"titrant_molarity":0.100000,"analyte_moles":1,"titrant_moles":1,"version":3,"endpoint_ph":null},
  {"id":6,"analyst_id":2,"started_at":"2027-03-01T09:00:01.102272+00:00","sample":"Flask 1","analyte":"HCl","titrant":"NaOH","capacity_ml":50.00,"sample_ml":25.00,"titrant_molarity":0.100000,"analyte_moles":1,"titrant_moles":1,"version":6,"endpoint_ph":null}],
"reading": [
  {"run_id":1,"number":1,"kind":"start","ml":0.00,"ph":null,"colour_changed":false},
  {"run_id":1,"number":2,"kind":"addition","ml":24.50,"ph":null,"colour_changed":true},
  {"run_id":2,"number":1,"kind":"start","ml":0.00,"ph":null,"colour_changed":false},
  {"run_id":2,"number":2,"kind":"addition","ml":24.55,"ph":null,"colour_changed":true},
  {"run_id":3,"number":1,"kind":"start","ml":0.00,"ph":null,"colour_changed":false},
  {"run_id":3,"number":2,"kind":"addition","ml":24.60,"ph":null,"colour_changed":true},
  {"run_id":4,"number":1,"kind":"start","ml":0.00,"ph":null,"colour_changed":false},
  {"run_id":4,"number":2,"kind":"addition","ml":26.00,"ph":null,"colour_changed":true},
  {"run_id":5,"number":1,"kind":"start","ml":0.00,"ph":null,"colour_changed":false},
  {"run_id":5,"number":2,"kind":"addition","ml":26.05,"ph":null,"colour_changed":true},
  {"run_id":6,"number":1,"kind":"start","ml":0.00,"ph":null,"colour_changed":false},
  {"run_id":6,"number":2,"kind":"addition","ml":10.00,"ph":null,"colour_changed":false},
  {"run_id":6,"number":3,"kind":"addition","ml":20.00,"ph":null,"colour_changed":true}],
"sign_off": [
  {"run_id":1,"instructor_id":1,"signed_at":"2027-03-01T09:00:00.676012+00:00","results":{"endpoint": {"ml": 24.500, "method": "indicator", "to_reading": 2, "from_reading": 1}, "delivered_ml": 24.50, "analyte_molarity": 0.098000}},
  {"run_id":2,"instructor_id":1,"signed_at":"2027-03-01T09:00:00.710352+00:00","results":{"endpoint": {"ml": 24.550, "method": "indicator", "to_reading": 2, "from_reading": 1}, "delivered_ml": 24.55, "analyte_molarity": 0.098200}},
  {"run_id":3,"instructor_id":1,"signed_at":"2027-03-01T09:00:00.747722+00:00","results":{"endpoint": {"ml": 24.600, "method": "indicator", "to_reading": 2, "from_reading": 1}, "delivered_ml": 24.60, "analyte_molarity": 0.098400}},
  {"run_id":4,"instructor_id":1,"signed_at":"2027-03-01T09:00:00.781062+00:00","results":{"endpoint": {"ml": 26.000, "method": "indicator", "to_reading": 2, "from_reading": 1}, "delivered_ml": 26.00, "analyte_molarity": 0.104000}},
  {"run_id":5,"instructor_id":1,"signed_at":"2027-03-01T09:00:00.815402+00:00","results":{"endpoint": {"ml": 26.050, "method": "indicator", "to_reading": 2, "from_reading": 1}, "delivered_ml": 26.05, "analyte_molarity": 0.104200}},
  {"run_id":6,"instructor_id":1,"signed_at":"2027-03-01T09:00:01.226512+00:00","results":{"endpoint": {"ml": 20.000, "method": "indicator", "to_reading": 3, "from_reading": 2}, "delivered_ml": 20.00, "analyte_molarity": 0.080000}}],
"amendment": [
  {"run_id":6,"number":1,"author_id":2,"amended_at":"2027-03-01T09:00:01.267922+00:00","reason":"Misread","corrections":[{"type": "insert_reading", "number": 3, "reading": {"ml": 12.00, "kind": "refill", "colour_changed": false}}],"setup":{"sample": "Flask 1", "analyte": "HCl", "titrant": "NaOH", "sample_ml": 25.00, "capacity_ml": 50.00, "analyte_moles": 1, "titrant_moles": 1, "titrant_molarity": 0.100000},"results":{"endpoint": {"ml": 18.000, "method": "indicator", "to_reading": 4, "from_reading": 3}, "delivered_ml": 18.00, "analyte_molarity": 0.072000}},
  {"run_id":6,"number":2,"author_id":1,"amended_at":"2027-03-01T09:00:01.311362+00:00","reason":"Misread","corrections":[{"type": "replace_reading", "number": 3, "reading": {"ml": 12.05, "kind": "refill", "colour_changed": false}}],"setup":{"sample": "Flask 1", "analyte": "HCl", "titrant": "NaOH", "sample_ml": 25.00, "capacity_ml": 50.00, "analyte_moles": 1, "titrant_moles": 1, "titrant_molarity": 0.100000},"results":{"endpoint": {"ml": 17.950, "method": "indicator", "to_reading": 4, "from_reading": 3}, "delivered_ml": 17.95, "analyte_molarity": 0.071800}}],
"determination": [
  {"id":1,"analyst_id":2,"created_at":"2027-03-01T09:00:00.864892+00:00","tolerance_ml":0.10},
  {"id":2,"analyst_id":2,"created_at":"2027-03-01T09:00:00.923482+00:00","tolerance_ml":0.10}],
"determination_run": [
  {"determination_id":1,"number":1,"analyst_id":2,"run_id":1},
  {"determination_id":1,"number":2,"analyst_id":2,"run_id":2},
  {"determination_id":1,"number":3,"analyst_id":2,"run_id":3},
  {"determination_id":1,"number":4,"analyst_id":2,"run_id":4},
  {"determination_id":1,"number":5,"analyst_id":2,"run_id":5},
  {"determination_id":2,"number":1,"analyst_id":2,"run_id":4},
  {"determination_id":2,"number":2,"analyst_id":2,"run_id":5}],
"determination_sign_off": [
  {"determination_id":1,"version":15,"instructor_id":1,"signed_at":"2027-03-01T09:00:01.033582+00:00","setup":{"sample": "Flask 1", "analyte": "HCl", "titrant": "NaOH", "sample_ml": 25.00, "capacity_ml": 50.00, "analyte_moles": 1, "titrant_moles": 1, "titrant_molarity": 0.100000},"figures":{"used": [1, 2, 3], "mean_ml": 24.550, "rsd_percent": 0.20, "analyte_molarity": 0.098200},"runs":[{"id": 1, "version": 3, "titre_ml": 24.500}, {"id": 2, "version": 3, "titre_ml": 24.550}, {"id": 3, "version": 3, "titre_ml": 24.600}, {"id": 4, "version": 3, "titre_ml": 26.000}, {"id": 5, "version": 3, "titre_ml": 26.050}],"blank":null},
  {"determination_id":2,"version":6,"instructor_id":1,"signed_at":"2027-03-01T09:00:01.081062+00:00","setup":{"sample": "Flask 4", "analyte": "HCl", "titrant": "NaOH", "sample_ml": 25.00, "capacity_ml": 50.00, "analyte_moles": 1, "titrant_moles": 1, "titrant_molarity": 0.100000},"figures":{"used": [4, 5], "mean_ml": 26.025, "rsd_percent": 0.14, "analyte_molarity": 0.104100},"runs":[{"id": 4, "version": 3, "titre_ml": 26.000}, {"id": 5, "version": 3, "titre_ml": 26.050}],"blank":null}],
"acted_once": [
  {"who":"1","key":"\n\n5cc9ea7d9d58c026ab3ccd865299e3dba4aebecd44a5e2844426fe9b1281464e","sum":"\\x876001e94fbe38a8b7eeddb1a72ebe565cd8c26a4df32db2441a46088ef8d8d3","status":201,"body":null,"at":"2027-03-01T09:00:01.300252+00:00","stood":null,"rank":1,"roles":null,"outcome":"saved","response":"\\x6b6570743188be42f4c56f0b742654f23b858394e46f6411c86d9a140a01e31f5a2c6a5d4d55a43179d7aaee80d31f5644f4969bf89d74f30e554df3bc0c269a33b41571cc8b37678d41dea12f435795fe3128628c7dd9228cd8445074bc3adeb48081b438e46956bb879efb924f4fc1c688c4369f622e6c3f5c2fe8672e29e72b49514b74815fb3358023cdf2b4c812031404f82c240cd16d4878705cc3d261cfece65f1e9a4d511741b74e28f44952e64e0b4b1cc0605f2e4ead1f51c45680781e826f44c8d4f3742e02f8edba4ac36d8cc52da39eacbf1cef57","until_ms":1803978001300,"holder":null,"held_until_ms":null}]}
