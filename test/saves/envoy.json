{"seed":7,"register":{"last_serial":12,"name_offset":306},"week":1,"turn":1,"stage":"showroom","visit":{"visitor":{"person":41,"calling":"envoy","cups":6,"taste":{"dye":"ivory","pattern":"garden","size":"mat","weave":"silk"},"budget":3000,"generosity":100},"remembered":{"reactions":[],"refusals":[],"spent":0,"is_spent_out":false},"shown":[],"refusals":[]},"regulars":[],"books":{"cash":686,"invested":0,"entries":[[1,{"carpet":{"serial":1,"name":"Wandering Courtyard","design":{"field":"ivory","border":"madder","pattern":"garden","size":"hall","weave":"silk"},"tag":1190,"is_masterpiece":false,"seed":0},"cost":714}]]},"premises":"stall","partners":[{"workshop":"camp","looms":1,"offers":[],"has_commission":false},{"workshop":"family","looms":1,"offers":[],"has_commission":false},{"workshop":"atelier","looms":1,"offers":[],"has_commission":false}]}
