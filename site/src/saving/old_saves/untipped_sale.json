{"seed":7,"register":{"last_serial":12,"name_offset":306},"week":1,"turn":3,"stage":"showroom","visit":{"visitor":{"person":41,"calling":"doctor","cups":6,"taste":{"dye":"ivory","pattern":"garden","size":"mat","weave":"silk"},"budget":900,"generosity":100},"remembered":{"reactions":[],"refusals":[],"spent":0,"is_spent_out":false},"shown":[{"carpet":{"serial":3,"name":"Fine Mat","design":{"field":"ivory","border":"madder","pattern":"garden","size":"mat","weave":"fine"},"tag":140,"is_masterpiece":false,"seed":0},"hearts":3,"remark":{"feature":{"dye":"ivory"},"is_praise":true},"can_afford_tag":true,"spent":0}],"refusals":[],"outcome":{"sold":{"carpet":{"serial":3,"name":"Fine Mat","design":{"field":"ivory","border":"madder","pattern":"garden","size":"mat","weave":"fine"},"tag":140,"is_masterpiece":false,"seed":0},"price":217}}},"regulars":[[41,{"visitor":{"person":41,"calling":"doctor","cups":6,"taste":{"dye":"ivory","pattern":"garden","size":"mat","weave":"silk"},"budget":900,"generosity":100},"remembered":{"reactions":[],"refusals":[],"spent":0,"is_spent_out":false},"shown":[{"carpet":{"serial":3,"name":"Fine Mat","design":{"field":"ivory","border":"madder","pattern":"garden","size":"mat","weave":"fine"},"tag":140,"is_masterpiece":false,"seed":0},"hearts":3,"remark":{"feature":{"dye":"ivory"},"is_praise":true},"can_afford_tag":true,"spent":0}],"refusals":[],"outcome":{"sold":{"carpet":{"serial":3,"name":"Fine Mat","design":{"field":"ivory","border":"madder","pattern":"garden","size":"mat","weave":"fine"},"tag":140,"is_masterpiece":false,"seed":0},"price":217}}}]],"books":{"cash":1005,"invested":0,"entries":[[1,{"carpet":{"serial":1,"name":"Silk Rug","design":{"field":"plum","border":"jade","pattern":"medallion","size":"rug","weave":"silk"},"tag":700,"is_masterpiece":false,"seed":0},"cost":420}],[2,{"carpet":{"serial":2,"name":"Garden Rug","design":{"field":"ivory","border":"madder","pattern":"garden","size":"rug","weave":"sturdy"},"tag":180,"is_masterpiece":false,"seed":0},"cost":108}],[3,{"carpet":{"serial":3,"name":"Fine Mat","design":{"field":"ivory","border":"madder","pattern":"garden","size":"mat","weave":"fine"},"tag":140,"is_masterpiece":false,"seed":0},"cost":84,"sale":{"week":1,"buyer":{"visitor":{"person":41,"calling":"doctor","cups":6,"taste":{"dye":"ivory","pattern":"garden","size":"mat","weave":"silk"},"budget":900,"generosity":100}},"price":217,"credits":[]}}]]},"premises":"stall","partners":[{"workshop":"camp","looms":1,"offers":[],"has_commission":false},{"workshop":"family","looms":1,"offers":[],"has_commission":false},{"workshop":"atelier","looms":1,"offers":[],"has_commission":false}]}
