{"season":{"rains":{"early":"2027-06-07","usual":"2027-06-28","late":"2027-07-19"},"bed_area":175,"well":{"litres":7000,"changes":[{"from":2983,"litres":6500},{"from":2988,"litres":6000},{"from":2992,"litres":5400},{"from":2997,"litres":5000},{"from":3001,"litres":4800}]},"cistern":{"readings":[]}},"species":[[1,{"id":1,"name":"Gum arabic","botanical_name":"Senegalia senegal","target":2400,"youngest":13,"oldest":20,"sprouting":80,"survival":90,"water":0.35,"bag":"small","substitutes":[2]}],[2,{"id":2,"name":"Gao","botanical_name":"Faidherbia albida","target":1200,"youngest":12,"oldest":16,"sprouting":75,"survival":85,"water":0.40,"bag":"small","substitutes":[1]}],[3,{"id":3,"name":"Desert date","botanical_name":"Balanites aegyptiaca","target":900,"youngest":22,"oldest":32,"sprouting":65,"survival":90,"water":0.50,"bag":"medium","substitutes":[4]}],[4,{"id":4,"name":"Jujube","botanical_name":"Ziziphus mauritiana","target":800,"youngest":14,"oldest":21,"sprouting":70,"survival":85,"water":0.40,"bag":"small","substitutes":[3]}],[5,{"id":5,"name":"Baobab","botanical_name":"Adansonia digitata","target":400,"youngest":26,"oldest":40,"sprouting":60,"survival":90,"water":1.00,"bag":"large","substitutes":[3,6]}],[6,{"id":6,"name":"Moringa","botanical_name":"Moringa oleifera","target":500,"youngest":6,"oldest":10,"sprouting":85,"survival":90,"water":0.90,"bag":"medium","substitutes":[4]}]],"sown":[[7,{"species_id":5,"week":2968,"bags":740,"count":{"sprouted":310,"cleared_in":2971,"earlier":[],"counted_in":2971}}],[8,{"species_id":3,"week":2971,"bags":1000,"count":{"sprouted":820,"cleared_in":2974,"earlier":[],"counted_in":2974}}],[9,{"species_id":3,"week":2972,"bags":540}]],"sows_substitutes":false,"planned_in":2983,"made_up":[7,8,9],"proposals":[{"species_id":1,"week":2983,"bags":3334},{"species_id":4,"week":2983,"bags":1346},{"species_id":2,"week":2984,"bags":1883},{"species_id":2,"week":2989,"bags":1667},{"species_id":6,"week":2990,"bags":492},{"species_id":6,"week":2993,"bags":491}],"next_id":10}
