{"season":{"rains":{"early":"2027-06-07","usual":"2027-06-14","late":"2027-06-21"},"bed_area":40,"well":{"litres":5000,"changes":[]}},"species":[[1,{"id":1,"name":"Acacia","botanical_name":"","target":1200,"youngest":12,"oldest":18,"sprouting":80,"survival":75,"water":1.00,"bag":"large","substitutes":[]}]],"sown":[[2,{"species_id":1,"week":2983,"bags":1000,"count":{"sprouted":800,"cleared_in":2986}}]],"sows_substitutes":false,"planned_in":2986,"proposals":[{"species_id":1,"week":2987,"bags":200}],"next_id":3}
