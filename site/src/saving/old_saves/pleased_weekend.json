{"seed":17,"register":{"last_serial":18,"name_offset":287},"week":1,"turn":3,"stage":"workshops","visit":{"visitor":{"person":20,"calling":"teacher","cups":7,"taste":{"dye":"saffron","pattern":"stripes","size":"rug","weave":"sturdy"},"budget":224,"generosity":103},"remembered":{"reactions":[],"refusals":[]},"shown":[{"carpet":{"serial":1,"name":"Distant Tulip","design":{"field":"plum","border":"jade","pattern":"medallion","size":"rug","weave":"silk"},"tag":700,"is_masterpiece":false,"seed":541401},"hearts":1,"remark":{"feature":{"size":"rug"},"is_praise":true},"can_afford_tag":false},{"carpet":{"serial":2,"name":"Wedding Bridge","design":{"field":"ivory","border":"jade","pattern":"garden","size":"rug","weave":"sturdy"},"tag":180,"is_masterpiece":false,"seed":3830},"hearts":2,"remark":{"feature":{"weave":"sturdy"},"is_praise":true},"can_afford_tag":true}],"refusals":[{"serial":2,"worth":256,"price":9000,"objection":"beyond_purse"}],"outcome":{"sold":{"carpet":{"serial":2,"name":"Wedding Bridge","design":{"field":"ivory","border":"jade","pattern":"garden","size":"rug","weave":"sturdy"},"tag":180,"is_masterpiece":false,"seed":3830},"price":150}}},"guest":{"visitor":{"person":18,"calling":"baker","cups":5,"taste":{"dye":"saffron","pattern":"tree","size":"rug","weave":"silk"},"budget":163,"generosity":108},"remembered":{"reactions":[],"refusals":[]},"shown":[{"carpet":{"serial":8,"name":"Summer Moon","design":{"field":"ivory","border":"indigo","pattern":"trellis","size":"runner","weave":"sturdy"},"tag":117,"is_masterpiece":false,"seed":449823},"hearts":0,"remark":{"feature":{"dye":"ivory"},"is_praise":false},"can_afford_tag":true}],"refusals":[],"outcome":"invited_back"},"books":{"cash":386,"invested":0,"entries":[[1,{"carpet":{"serial":1,"name":"Distant Tulip","design":{"field":"plum","border":"jade","pattern":"medallion","size":"rug","weave":"silk"},"tag":700,"is_masterpiece":false,"seed":541401},"cost":420}],[2,{"carpet":{"serial":2,"name":"Wedding Bridge","design":{"field":"ivory","border":"jade","pattern":"garden","size":"rug","weave":"sturdy"},"tag":180,"is_masterpiece":false,"seed":3830},"cost":108,"sale":{"week":1,"buyer":{"visitor":{"person":20,"calling":"teacher","cups":7,"taste":{"dye":"saffron","pattern":"stripes","size":"rug","weave":"sturdy"},"budget":224,"generosity":103}},"price":150,"credits":[]}}],[3,{"carpet":{"serial":3,"name":"Desert Thunder","design":{"field":"indigo","border":"ivory","pattern":"octagons","size":"hall","weave":"rustic"},"tag":170,"is_masterpiece":false,"seed":418695},"cost":102}],[4,{"carpet":{"serial":4,"name":"Midnight Cypress","design":{"field":"madder","border":"jade","pattern":"trellis","size":"mat","weave":"fine"},"tag":140,"is_masterpiece":false,"seed":333606},"cost":84}],[5,{"carpet":{"serial":5,"name":"Harvest Letter","design":{"field":"saffron","border":"jade","pattern":"tree","size":"runner","weave":"sturdy"},"tag":117,"is_masterpiece":false,"seed":90406},"cost":70}],[6,{"carpet":{"serial":6,"name":"Secret Peacock","design":{"field":"jade","border":"plum","pattern":"stripes","size":"rug","weave":"rustic"},"tag":100,"is_masterpiece":false,"seed":935551},"cost":60}],[7,{"carpet":{"serial":7,"name":"Mountain Well","design":{"field":"plum","border":"madder","pattern":"medallion","size":"mat","weave":"fine"},"tag":140,"is_masterpiece":false,"seed":912879},"cost":84}],[8,{"carpet":{"serial":8,"name":"Summer Moon","design":{"field":"ivory","border":"indigo","pattern":"trellis","size":"runner","weave":"sturdy"},"tag":117,"is_masterpiece":false,"seed":449823},"cost":70}],[9,{"carpet":{"serial":9,"name":"Wandering Jasmine","design":{"field":"indigo","border":"jade","pattern":"tree","size":"rug","weave":"rustic"},"tag":100,"is_masterpiece":false,"seed":114428},"cost":60}],[10,{"carpet":{"serial":10,"name":"Sleeping Road","design":{"field":"madder","border":"jade","pattern":"octagons","size":"mat","weave":"sturdy"},"tag":72,"is_masterpiece":false,"seed":86616},"cost":43}],[11,{"carpet":{"serial":11,"name":"River Heron","design":{"field":"saffron","border":"madder","pattern":"stripes","size":"runner","weave":"rustic"},"tag":65,"is_masterpiece":false,"seed":595805},"cost":39}],[12,{"carpet":{"serial":12,"name":"Lucky Caravan","design":{"field":"jade","border":"madder","pattern":"garden","size":"mat","weave":"rustic"},"tag":40,"is_masterpiece":false,"seed":130537},"cost":24}]]},"premises":"stall","partners":[{"workshop":"camp","looms":1,"offers":[{"serial":13,"name":"Evening Orchard","design":{"field":"saffron","border":"indigo","pattern":"stripes","size":"mat","weave":"rustic"},"tag":40,"is_masterpiece":false,"seed":839961},{"serial":14,"name":"Salt Falcon","design":{"field":"saffron","border":"madder","pattern":"stripes","size":"mat","weave":"sturdy"},"tag":72,"is_masterpiece":false,"seed":467123}],"has_commission":false},{"workshop":"family","looms":1,"offers":[{"serial":15,"name":"Patient Fountain","design":{"field":"ivory","border":"jade","pattern":"garden","size":"hall","weave":"sturdy"},"tag":306,"is_masterpiece":false,"seed":117165},{"serial":16,"name":"Northern Lantern","design":{"field":"ivory","border":"saffron","pattern":"garden","size":"hall","weave":"sturdy"},"tag":306,"is_masterpiece":false,"seed":492132}],"has_commission":false},{"workshop":"atelier","looms":1,"offers":[{"serial":17,"name":"Morning Quince","design":{"field":"jade","border":"saffron","pattern":"medallion","size":"mat","weave":"fine"},"tag":140,"is_masterpiece":false,"seed":422917},{"serial":18,"name":"Winter Gazelle","design":{"field":"ivory","border":"plum","pattern":"medallion","size":"hall","weave":"silk"},"tag":1190,"is_masterpiece":false,"seed":362553}],"has_commission":false}]}
