{"checksum":"dfe862fd","work":{"sequences":[{"name":"one a kinase","cells":"M-KVW"},{"name":"two","cells":"MAk-W"}],"locks":"....#","focus":{"sequence":1,"column":3,"group":[0],"span":{"start":2,"end":4},"anchor":{"column":2}},"scroll":{"line":0,"column":0},"motif":"K","past":[{"title":"a change of locks","patch":{"rows":[null,null],"locks":{"at":3,"removed":1,"inserted":[false]}},"here":{"sequence":0,"column":3,"group":[]},"there":{"sequence":0,"column":3,"group":[]}},{"title":"opening a gap","patch":{"rows":[{"at":1,"removed":1,"inserted":""},{"at":3,"removed":1,"inserted":""}],"locks":{"at":3,"removed":1,"inserted":[]}},"here":{"sequence":0,"column":2,"group":[]},"there":{"sequence":0,"column":1,"group":[]}}],"future":[{"title":"a change of locks","patch":{"rows":[null,null],"locks":{"at":2,"removed":1,"inserted":[true]}},"here":{"sequence":0,"column":2,"group":[]},"there":{"sequence":0,"column":2,"group":[]}}]}}
