{"at":"2027-01-04T09:00:00Z","by":"sam","type":"list","garment":"coat","price":100,"size":"M","condition":"good"}
{"at":"2027-01-04T09:05:00Z","by":"sam","type":"list","garment":"scarf","price":20,"size":"one size","condition":"like new"}
{"at":"2027-01-04T09:10:00Z","by":"tia","type":"list","garment":"boots","price":60,"size":"39","condition":"good"}
{"at":"2027-01-04T10:00:00Z","by":"ann","type":"offer","id":"a1","garments":["coat"],"price":55}
{"at":"2027-01-04T10:30:00Z","by":"sam","type":"counter","id":"s1","offer":"a1","price":90}
{"at":"2027-01-04T11:00:00Z","by":"ann","type":"counter","id":"a2","offer":"s1","price":65}
{"at":"2027-01-04T11:05:00Z","by":"ann","type":"offer","id":"a3","garments":["scarf"],"price":10}
{"at":"2027-01-04T12:00:00Z","by":"bob","type":"offer","id":"b1","garments":["coat","scarf"],"price":95}
{"at":"2027-01-04T13:00:00Z","by":"sam","type":"accept","offer":"b1"}
{"at":"2027-01-04T14:00:00Z","by":"cat","type":"offer","id":"c1","garments":["boots"],"price":50}
{"at":"2027-01-04T15:00:00Z","by":"tia","type":"revise","garment":"boots","condition":"scuffed"}
{"at":"2027-01-04T15:30:00Z","by":"cat","type":"offer","id":"c2","garments":["boots"],"price":45}
{"at":"2027-01-06T14:00:00Z","by":"bob","type":"pay","offer":"b1"}
{"at":"2027-01-06T15:00:00Z","by":"ann","type":"offer","id":"a4","garments":["coat"],"price":85}
{"at":"2027-01-06T16:00:00Z","by":"sam","type":"reprice","garment":"coat","price":80}
{"at":"2027-01-06T17:00:00Z","by":"ann","type":"offer","id":"a5","garments":["coat"],"price":60}
{"at":"2027-01-06T17:30:00Z","by":"sam","type":"counter","id":"s2","offer":"a5","price":72.50}
{"at":"2027-01-06T18:00:00Z","by":"bob","type":"offer","id":"b2","garments":["coat","scarf"],"price":80}
{"at":"2027-01-06T19:00:00Z","by":"cat","type":"buy","id":"c3","garments":["boots"],"price":60}
