{"seed":7,"register":{"last_serial":20,"name_offset":306},"week":1,"turn":3,"stage":"workshops","visit":{"visitor":{"person":10,"calling":"captain","cups":6,"taste":{"dye":"saffron","pattern":"trellis","size":"hall","weave":"sturdy"},"budget":536,"generosity":101},"remembered":{"reactions":[],"refusals":[]},"shown":[],"refusals":[],"outcome":"said_goodbye"},"guest":{"visitor":{"person":8,"calling":"teacher","cups":6,"taste":{"dye":"jade","pattern":"octagons","size":"rug","weave":"silk"},"budget":340,"generosity":104},"remembered":{"reactions":[],"refusals":[]},"shown":[{"carpet":{"serial":8,"name":"Summer Cypress","design":{"field":"ivory","border":"plum","pattern":"trellis","size":"runner","weave":"sturdy"},"tag":117,"is_masterpiece":false,"seed":667453},"hearts":0,"remark":{"feature":{"dye":"ivory"},"is_praise":false},"can_afford_tag":true}],"refusals":[],"outcome":"invited_back"},"books":{"cash":307,"invested":60,"entries":[[1,{"carpet":{"serial":1,"name":"Distant Almond","design":{"field":"indigo","border":"ivory","pattern":"medallion","size":"rug","weave":"silk"},"tag":700,"is_masterpiece":false,"seed":403706},"cost":420,"sale":{"week":1,"buyer":"dealer","price":245,"credits":[]}}],[2,{"carpet":{"serial":2,"name":"Wedding Comet","design":{"field":"ivory","border":"madder","pattern":"garden","size":"rug","weave":"sturdy"},"tag":180,"is_masterpiece":false,"seed":541367},"cost":108}],[3,{"carpet":{"serial":3,"name":"Desert Hoopoe","design":{"field":"madder","border":"indigo","pattern":"octagons","size":"hall","weave":"rustic"},"tag":170,"is_masterpiece":false,"seed":938965},"cost":102}],[4,{"carpet":{"serial":4,"name":"Midnight Courtyard","design":{"field":"saffron","border":"madder","pattern":"trellis","size":"mat","weave":"fine"},"tag":140,"is_masterpiece":false,"seed":451419},"cost":84}],[5,{"carpet":{"serial":5,"name":"Harvest Tulip","design":{"field":"jade","border":"ivory","pattern":"tree","size":"runner","weave":"sturdy"},"tag":117,"is_masterpiece":false,"seed":256697},"cost":70}],[6,{"carpet":{"serial":6,"name":"Secret Bridge","design":{"field":"plum","border":"madder","pattern":"stripes","size":"rug","weave":"rustic"},"tag":100,"is_masterpiece":false,"seed":156499},"cost":60}],[7,{"carpet":{"serial":7,"name":"Mountain Thunder","design":{"field":"indigo","border":"ivory","pattern":"medallion","size":"mat","weave":"fine"},"tag":140,"is_masterpiece":false,"seed":171426},"cost":84}],[8,{"carpet":{"serial":8,"name":"Summer Cypress","design":{"field":"ivory","border":"plum","pattern":"trellis","size":"runner","weave":"sturdy"},"tag":117,"is_masterpiece":false,"seed":667453},"cost":70,"sale":{"week":1,"buyer":{"visitor":{"person":9,"calling":"teacher","cups":6,"taste":{"dye":"saffron","pattern":"tree","size":"runner","weave":"fine"},"budget":401,"generosity":113}},"price":9,"credits":[]}}],[9,{"carpet":{"serial":9,"name":"Wandering Letter","design":{"field":"madder","border":"jade","pattern":"tree","size":"rug","weave":"rustic"},"tag":100,"is_masterpiece":false,"seed":749609},"cost":60}],[10,{"carpet":{"serial":10,"name":"Sleeping Peacock","design":{"field":"saffron","border":"jade","pattern":"octagons","size":"mat","weave":"sturdy"},"tag":72,"is_masterpiece":false,"seed":40917},"cost":43}],[11,{"carpet":{"serial":11,"name":"River Well","design":{"field":"jade","border":"ivory","pattern":"stripes","size":"runner","weave":"rustic"},"tag":65,"is_masterpiece":false,"seed":175503},"cost":39}],[12,{"carpet":{"serial":12,"name":"Lucky Moon","design":{"field":"plum","border":"madder","pattern":"garden","size":"mat","weave":"rustic"},"tag":40,"is_masterpiece":false,"seed":87573},"cost":24}],[13,{"carpet":{"serial":13,"name":"Evening Jasmine","design":{"field":"ivory","border":"plum","pattern":"octagons","size":"hall","weave":"rustic"},"tag":170,"is_masterpiece":false,"seed":271275},"cost":96}],[20,{"carpet":{"serial":20,"name":"Distant Lantern","design":{"field":"madder","border":"ivory","pattern":"stripes","size":"mat","weave":"rustic"},"tag":40,"is_masterpiece":false,"seed":305678},"cost":27}]]},"premises":"stall","partners":[{"workshop":"camp","looms":2,"offers":[{"serial":13,"name":"Evening Jasmine","design":{"field":"ivory","border":"plum","pattern":"octagons","size":"hall","weave":"rustic"},"tag":170,"is_masterpiece":false,"seed":271275},{"serial":14,"name":"Salt Road","design":{"field":"madder","border":"jade","pattern":"octagons","size":"rug","weave":"sturdy"},"tag":180,"is_masterpiece":false,"seed":416102},{"serial":19,"name":"Quiet Fountain","design":{"field":"saffron","border":"madder","pattern":"stripes","size":"mat","weave":"rustic"},"tag":40,"is_masterpiece":false,"seed":63235}],"has_commission":true},{"workshop":"family","looms":1,"offers":[{"serial":15,"name":"Patient Heron","design":{"field":"madder","border":"plum","pattern":"tree","size":"runner","weave":"sturdy"},"tag":117,"is_masterpiece":false,"seed":124533},{"serial":16,"name":"Northern Caravan","design":{"field":"madder","border":"jade","pattern":"garden","size":"hall","weave":"fine"},"tag":595,"is_masterpiece":false,"seed":994624}],"has_commission":false},{"workshop":"atelier","looms":1,"offers":[{"serial":17,"name":"Morning Orchard","design":{"field":"indigo","border":"jade","pattern":"medallion","size":"hall","weave":"fine"},"tag":595,"is_masterpiece":false,"seed":595696},{"serial":18,"name":"Winter Falcon","design":{"field":"saffron","border":"ivory","pattern":"medallion","size":"mat","weave":"fine"},"tag":140,"is_masterpiece":false,"seed":984738}],"has_commission":false}]}
