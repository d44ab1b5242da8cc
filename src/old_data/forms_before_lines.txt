new_test {"id":"old","place":"/tests/new#test","path":"/tests/new","key":"new[[[\"part_id\"],\"{\\\"kind\\\":\\\"text\\\",\\\"isOptional\\\":true,\\\"names\\\":[],\\\"parts\\\":[],\\\"rowKey\\\":null,\\\"hasPassword\\\":false}\",[5,\"\",\"\",null,false,[]],[1,\"PART\",\"PART\",null,false,[]]],[[\"points\"],\"{\\\"kind\\\":\\\"list\\\",\\\"isOptional\\\":false,\\\"names\\\":[],\\\"parts\\\":[{\\\"kind\\\":\\\"record\\\",\\\"isOptional\\\":false,\\\"names\\\":[\\\"hertz\\\",\\\"strength\\\"],\\\"parts\\\":[{\\\"kind\\\":\\\"number\\\",\\\"isOptional\\\":false,\\\"names\\\":[],\\\"parts\\\":[],\\\"rowKey\\\":null,\\\"hasPassword\\\":false},{\\\"kind\\\":\\\"number\\\",\\\"isOptional\\\":false,\\\"names\\\":[],\\\"parts\\\":[],\\\"rowKey\\\":null,\\\"hasPassword\\\":false}],\\\"rowKey\\\":null,\\\"hasPassword\\\":false}],\\\"rowKey\\\":null,\\\"hasPassword\\\":false}\",[0,\"\",\"\",null,false,[]],[0,\"\",\"\",null,false,[[0,\"\",\"\",null,false,[[0,\"\",\"\",null,false,[]],[0,\"\",\"\",null,false,[]]]],[0,\"\",\"\",null,false,[[0,\"\",\"\",null,false,[]],[0,\"\",\"\",null,false,[]]]]]]]]","presets":[[["part_id"],"{\"kind\":\"text\",\"isOptional\":true,\"names\":[],\"parts\":[],\"rowKey\":null,\"hasPassword\":false}",[5,"","",null,false,[]],[1,"PART","PART",null,false,[]]],[["points"],"{\"kind\":\"list\",\"isOptional\":false,\"names\":[],\"parts\":[{\"kind\":\"record\",\"isOptional\":false,\"names\":[\"hertz\",\"strength\"],\"parts\":[{\"kind\":\"number\",\"isOptional\":false,\"names\":[],\"parts\":[],\"rowKey\":null,\"hasPassword\":false},{\"kind\":\"number\",\"isOptional\":false,\"names\":[],\"parts\":[],\"rowKey\":null,\"hasPassword\":false}],\"rowKey\":null,\"hasPassword\":false}],\"rowKey\":null,\"hasPassword\":false}",[0,"","",null,false,[]],[0,"","",null,false,[[0,"","",null,false,[[0,"","",null,false,[]],[0,"","",null,false,[]]]],[0,"","",null,false,[[0,"","",null,false,[]],[0,"","",null,false,[]]]]]]]],"changes":[[["points"],"{\"kind\":\"list\",\"isOptional\":false,\"names\":[],\"parts\":[{\"kind\":\"record\",\"isOptional\":false,\"names\":[\"hertz\",\"strength\"],\"parts\":[{\"kind\":\"number\",\"isOptional\":false,\"names\":[],\"parts\":[],\"rowKey\":null,\"hasPassword\":false},{\"kind\":\"number\",\"isOptional\":false,\"names\":[],\"parts\":[],\"rowKey\":null,\"hasPassword\":false}],\"rowKey\":null,\"hasPassword\":false}],\"rowKey\":null,\"hasPassword\":false}",[0,"","",null,false,[[0,"","",null,false,[[0,"","",null,false,[]],[0,"","",null,false,[]]]],[0,"","",null,false,[[0,"","",null,false,[]],[0,"","",null,false,[]]]]]],[0,"","",null,false,[[0,"","",null,false,[[0,"10.0","10.0",null,false,[]],[0,"2.00","2.00",null,false,[]]]],[0,"","",null,false,[[0,"90.0","90.0",null,false,[]],[0,"3.00","3.00",null,false,[]]]]]]]],"fields":{"points":[{"label":"How hard to shake it","text":"How hard to shake it\nHz\ng\nHz\ng\nAdd a point\nOr paste two columns from a spreadsheet, to replace them all."}],"points.0.hertz":[{"label":"Frequency 1","text":"10.0"}],"points.0.strength":[{"label":"Strength 1","text":"2.00"}],"points.1.hertz":[{"label":"Frequency 2","text":"90.0"}],"points.1.strength":[{"label":"Strength 2","text":"3.00"}]},"changedAt":1803891600353}
copied_test {"id":"old","place":"/tests/TEST/copy#test","path":"/tests/TEST/copy","key":"new[[[\"title\"],\"{\\\"kind\\\":\\\"text\\\",\\\"isOptional\\\":false,\\\"names\\\":[],\\\"parts\\\":[],\\\"rowKey\\\":null,\\\"hasPassword\\\":false}\",[0,\"\",\"\",null,false,[]],[0,\"Copy of Hard\",\"Copy of Hard\",null,false,[]]],[[\"part_id\"],\"{\\\"kind\\\":\\\"text\\\",\\\"isOptional\\\":true,\\\"names\\\":[],\\\"parts\\\":[],\\\"rowKey\\\":null,\\\"hasPassword\\\":false}\",[5,\"\",\"\",null,false,[]],[1,\"PART\",\"PART\",null,false,[]]],[[\"points\"],\"{\\\"kind\\\":\\\"list\\\",\\\"isOptional\\\":false,\\\"names\\\":[],\\\"parts\\\":[{\\\"kind\\\":\\\"record\\\",\\\"isOptional\\\":false,\\\"names\\\":[\\\"hertz\\\",\\\"strength\\\"],\\\"parts\\\":[{\\\"kind\\\":\\\"number\\\",\\\"isOptional\\\":false,\\\"names\\\":[],\\\"parts\\\":[],\\\"rowKey\\\":null,\\\"hasPassword\\\":false},{\\\"kind\\\":\\\"number\\\",\\\"isOptional\\\":false,\\\"names\\\":[],\\\"parts\\\":[],\\\"rowKey\\\":null,\\\"hasPassword\\\":false}],\\\"rowKey\\\":null,\\\"hasPassword\\\":false}],\\\"rowKey\\\":null,\\\"hasPassword\\\":false}\",[0,\"\",\"\",null,false,[]],[0,\"\",\"\",null,false,[[0,\"\",\"\",null,false,[[0,\"20.0\",\"20.0\",null,false,[]],[0,\"6.00\",\"6.00\",null,false,[]]]],[0,\"\",\"\",null,false,[[0,\"180.0\",\"180.0\",null,false,[]],[0,\"6.00\",\"6.00\",null,false,[]]]]]]]]","presets":[[["title"],"{\"kind\":\"text\",\"isOptional\":false,\"names\":[],\"parts\":[],\"rowKey\":null,\"hasPassword\":false}",[0,"","",null,false,[]],[0,"Copy of Hard","Copy of Hard",null,false,[]]],[["part_id"],"{\"kind\":\"text\",\"isOptional\":true,\"names\":[],\"parts\":[],\"rowKey\":null,\"hasPassword\":false}",[5,"","",null,false,[]],[1,"PART","PART",null,false,[]]],[["points"],"{\"kind\":\"list\",\"isOptional\":false,\"names\":[],\"parts\":[{\"kind\":\"record\",\"isOptional\":false,\"names\":[\"hertz\",\"strength\"],\"parts\":[{\"kind\":\"number\",\"isOptional\":false,\"names\":[],\"parts\":[],\"rowKey\":null,\"hasPassword\":false},{\"kind\":\"number\",\"isOptional\":false,\"names\":[],\"parts\":[],\"rowKey\":null,\"hasPassword\":false}],\"rowKey\":null,\"hasPassword\":false}],\"rowKey\":null,\"hasPassword\":false}",[0,"","",null,false,[]],[0,"","",null,false,[[0,"","",null,false,[[0,"20.0","20.0",null,false,[]],[0,"6.00","6.00",null,false,[]]]],[0,"","",null,false,[[0,"180.0","180.0",null,false,[]],[0,"6.00","6.00",null,false,[]]]]]]]],"changes":[[["points"],"{\"kind\":\"list\",\"isOptional\":false,\"names\":[],\"parts\":[{\"kind\":\"record\",\"isOptional\":false,\"names\":[\"hertz\",\"strength\"],\"parts\":[{\"kind\":\"number\",\"isOptional\":false,\"names\":[],\"parts\":[],\"rowKey\":null,\"hasPassword\":false},{\"kind\":\"number\",\"isOptional\":false,\"names\":[],\"parts\":[],\"rowKey\":null,\"hasPassword\":false}],\"rowKey\":null,\"hasPassword\":false}],\"rowKey\":null,\"hasPassword\":false}",[0,"","",null,false,[[0,"","",null,false,[[0,"20.0","20.0",null,false,[]],[0,"6.00","6.00",null,false,[]]]],[0,"","",null,false,[[0,"180.0","180.0",null,false,[]],[0,"6.00","6.00",null,false,[]]]]]],[0,"","",null,false,[[0,"","",null,false,[[0,"10.0","10.0",null,false,[]],[0,"2.00","2.00",null,false,[]]]],[0,"","",null,false,[[0,"90.0","90.0",null,false,[]],[0,"3.00","3.00",null,false,[]]]]]]]],"fields":{"points":[{"label":"How hard to shake it","text":"How hard to shake it\nHz\ng\nHz\ng\nAdd a point\nOr paste two columns from a spreadsheet, to replace them all."}],"points.0.hertz":[{"label":"Frequency 1","text":"10.0"}],"points.0.strength":[{"label":"Strength 1","text":"2.00"}],"points.1.hertz":[{"label":"Frequency 2","text":"90.0"}],"points.1.strength":[{"label":"Strength 2","text":"3.00"}]},"changedAt":1803891600352}
saved_test {"id":"old","place":"/tests/TEST/edit#test","path":"/tests/TEST/edit","key":"TEST[]","presets":[],"changes":[[["points"],"{\"kind\":\"list\",\"isOptional\":false,\"names\":[],\"parts\":[{\"kind\":\"record\",\"isOptional\":false,\"names\":[\"hertz\",\"strength\"],\"parts\":[{\"kind\":\"number\",\"isOptional\":false,\"names\":[],\"parts\":[],\"rowKey\":null,\"hasPassword\":false},{\"kind\":\"number\",\"isOptional\":false,\"names\":[],\"parts\":[],\"rowKey\":null,\"hasPassword\":false}],\"rowKey\":null,\"hasPassword\":false}],\"rowKey\":null,\"hasPassword\":false}",[0,"","",null,false,[[0,"","",null,false,[[0,"20.0","20.0",null,false,[]],[0,"6.00","6.00",null,false,[]]]],[0,"","",null,false,[[0,"180.0","180.0",null,false,[]],[0,"6.00","6.00",null,false,[]]]]]],[0,"","",null,false,[[0,"","",null,false,[[0,"10.0","10.0",null,false,[]],[0,"2.00","2.00",null,false,[]]]],[0,"","",null,false,[[0,"90.0","90.0",null,false,[]],[0,"3.00","3.00",null,false,[]]]]]]]],"fields":{"points":[{"label":"How hard to shake it","text":"How hard to shake it\nHz\ng\nHz\ng\nAdd a point\nOr paste two columns from a spreadsheet, to replace them all."}],"points.0.hertz":[{"label":"Frequency 1","text":"10.0"}],"points.0.strength":[{"label":"Strength 1","text":"2.00"}],"points.1.hertz":[{"label":"Frequency 2","text":"90.0"}],"points.1.strength":[{"label":"Strength 2","text":"3.00"}]},"changedAt":1803891600353}
new_part {"id":"old","place":"/parts/new#part","path":"/parts/new","key":"new[[[\"limit\"],\"{\\\"kind\\\":\\\"list\\\",\\\"isOptional\\\":false,\\\"names\\\":[],\\\"parts\\\":[{\\\"kind\\\":\\\"record\\\",\\\"isOptional\\\":false,\\\"names\\\":[\\\"hertz\\\",\\\"strength\\\"],\\\"parts\\\":[{\\\"kind\\\":\\\"number\\\",\\\"isOptional\\\":false,\\\"names\\\":[],\\\"parts\\\":[],\\\"rowKey\\\":null,\\\"hasPassword\\\":false},{\\\"kind\\\":\\\"number\\\",\\\"isOptional\\\":false,\\\"names\\\":[],\\\"parts\\\":[],\\\"rowKey\\\":null,\\\"hasPassword\\\":false}],\\\"rowKey\\\":null,\\\"hasPassword\\\":false}],\\\"rowKey\\\":null,\\\"hasPassword\\\":false}\",[0,\"\",\"\",null,false,[]],[0,\"\",\"\",null,false,[[0,\"\",\"\",null,false,[[0,\"\",\"\",null,false,[]],[0,\"\",\"\",null,false,[]]]],[0,\"\",\"\",null,false,[[0,\"\",\"\",null,false,[]],[0,\"\",\"\",null,false,[]]]]]]]]","presets":[[["limit"],"{\"kind\":\"list\",\"isOptional\":false,\"names\":[],\"parts\":[{\"kind\":\"record\",\"isOptional\":false,\"names\":[\"hertz\",\"strength\"],\"parts\":[{\"kind\":\"number\",\"isOptional\":false,\"names\":[],\"parts\":[],\"rowKey\":null,\"hasPassword\":false},{\"kind\":\"number\",\"isOptional\":false,\"names\":[],\"parts\":[],\"rowKey\":null,\"hasPassword\":false}],\"rowKey\":null,\"hasPassword\":false}],\"rowKey\":null,\"hasPassword\":false}",[0,"","",null,false,[]],[0,"","",null,false,[[0,"","",null,false,[[0,"","",null,false,[]],[0,"","",null,false,[]]]],[0,"","",null,false,[[0,"","",null,false,[]],[0,"","",null,false,[]]]]]]]],"changes":[[["limit"],"{\"kind\":\"list\",\"isOptional\":false,\"names\":[],\"parts\":[{\"kind\":\"record\",\"isOptional\":false,\"names\":[\"hertz\",\"strength\"],\"parts\":[{\"kind\":\"number\",\"isOptional\":false,\"names\":[],\"parts\":[],\"rowKey\":null,\"hasPassword\":false},{\"kind\":\"number\",\"isOptional\":false,\"names\":[],\"parts\":[],\"rowKey\":null,\"hasPassword\":false}],\"rowKey\":null,\"hasPassword\":false}],\"rowKey\":null,\"hasPassword\":false}",[0,"","",null,false,[[0,"","",null,false,[[0,"","",null,false,[]],[0,"","",null,false,[]]]],[0,"","",null,false,[[0,"","",null,false,[]],[0,"","",null,false,[]]]]]],[0,"","",null,false,[[0,"","",null,false,[[0,"10.0","10.0",null,false,[]],[0,"2.00","2.00",null,false,[]]]],[0,"","",null,false,[[0,"90.0","90.0",null,false,[]],[0,"3.00","3.00",null,false,[]]]]]]]],"fields":{"limit":[{"label":"The most that it can take","text":"The most that it can take\nHz\ng\nHz\ng\nAdd a point\nOr paste two columns from a spreadsheet, to replace them all."}],"limit.0.hertz":[{"label":"Frequency 1","text":"10.0"}],"limit.0.strength":[{"label":"Strength 1","text":"2.00"}],"limit.1.hertz":[{"label":"Frequency 2","text":"90.0"}],"limit.1.strength":[{"label":"Strength 2","text":"3.00"}]},"changedAt":1803891600353}
saved_part {"id":"old","place":"/parts/PART/edit#part","path":"/parts/PART/edit","key":"PART[]","presets":[],"changes":[[["limit"],"{\"kind\":\"list\",\"isOptional\":false,\"names\":[],\"parts\":[{\"kind\":\"record\",\"isOptional\":false,\"names\":[\"hertz\",\"strength\"],\"parts\":[{\"kind\":\"number\",\"isOptional\":false,\"names\":[],\"parts\":[],\"rowKey\":null,\"hasPassword\":false},{\"kind\":\"number\",\"isOptional\":false,\"names\":[],\"parts\":[],\"rowKey\":null,\"hasPassword\":false}],\"rowKey\":null,\"hasPassword\":false}],\"rowKey\":null,\"hasPassword\":false}",[0,"","",null,false,[[0,"","",null,false,[[0,"10.0","10.0",null,false,[]],[0,"8.00","8.00",null,false,[]]]],[0,"","",null,false,[[0,"200.0","200.0",null,false,[]],[0,"8.00","8.00",null,false,[]]]]]],[0,"","",null,false,[[0,"","",null,false,[[0,"10.0","10.0",null,false,[]],[0,"2.00","2.00",null,false,[]]]],[0,"","",null,false,[[0,"90.0","90.0",null,false,[]],[0,"3.00","3.00",null,false,[]]]]]]]],"fields":{"limit":[{"label":"The most that it can take","text":"The most that it can take\nHz\ng\nHz\ng\nAdd a point\nOr paste two columns from a spreadsheet, to replace them all."}],"limit.0.hertz":[{"label":"Frequency 1","text":"10.0"}],"limit.0.strength":[{"label":"Strength 1","text":"2.00"}],"limit.1.hertz":[{"label":"Frequency 2","text":"90.0"}],"limit.1.strength":[{"label":"Strength 2","text":"3.00"}]},"changedAt":1803891600354}
limit {"id":"old","place":"/engineers/ENGINEER/limit#limit","path":"/engineers/ENGINEER/limit","key":"ENGINEER[]","presets":[],"changes":[[["points"],"{\"kind\":\"list\",\"isOptional\":false,\"names\":[],\"parts\":[{\"kind\":\"record\",\"isOptional\":false,\"names\":[\"hertz\",\"strength\"],\"parts\":[{\"kind\":\"number\",\"isOptional\":false,\"names\":[],\"parts\":[],\"rowKey\":null,\"hasPassword\":false},{\"kind\":\"number\",\"isOptional\":false,\"names\":[],\"parts\":[],\"rowKey\":null,\"hasPassword\":false}],\"rowKey\":null,\"hasPassword\":false}],\"rowKey\":null,\"hasPassword\":false}",[0,"","",null,false,[[0,"","",null,false,[[0,"10.0","10.0",null,false,[]],[0,"4.00","4.00",null,false,[]]]],[0,"","",null,false,[[0,"200.0","200.0",null,false,[]],[0,"4.00","4.00",null,false,[]]]]]],[0,"","",null,false,[[0,"","",null,false,[[0,"10.0","10.0",null,false,[]],[0,"2.00","2.00",null,false,[]]]],[0,"","",null,false,[[0,"90.0","90.0",null,false,[]],[0,"3.00","3.00",null,false,[]]]]]]]],"fields":{"points":[{"label":"The most that they may use","text":"The most that they may use\nHz\ng\nHz\ng\nAdd a point\nOr paste two columns from a spreadsheet, to replace them all."}],"points.0.hertz":[{"label":"Frequency 1","text":"10.0"}],"points.0.strength":[{"label":"Strength 1","text":"2.00"}],"points.1.hertz":[{"label":"Frequency 2","text":"90.0"}],"points.1.strength":[{"label":"Strength 2","text":"3.00"}]},"changedAt":1803891600354}
increase {"id":"old","place":"/engineers/ENGINEER/increase#increase","path":"/engineers/ENGINEER/increase","key":"ENGINEER[[[\"points\"],\"{\\\"kind\\\":\\\"list\\\",\\\"isOptional\\\":false,\\\"names\\\":[],\\\"parts\\\":[{\\\"kind\\\":\\\"record\\\",\\\"isOptional\\\":false,\\\"names\\\":[\\\"hertz\\\",\\\"strength\\\"],\\\"parts\\\":[{\\\"kind\\\":\\\"number\\\",\\\"isOptional\\\":false,\\\"names\\\":[],\\\"parts\\\":[],\\\"rowKey\\\":null,\\\"hasPassword\\\":false},{\\\"kind\\\":\\\"number\\\",\\\"isOptional\\\":false,\\\"names\\\":[],\\\"parts\\\":[],\\\"rowKey\\\":null,\\\"hasPassword\\\":false}],\\\"rowKey\\\":null,\\\"hasPassword\\\":false}],\\\"rowKey\\\":null,\\\"hasPassword\\\":false}\",[0,\"\",\"\",null,false,[]],[0,\"\",\"\",null,false,[[0,\"\",\"\",null,false,[[0,\"\",\"\",null,false,[]],[0,\"\",\"\",null,false,[]]]],[0,\"\",\"\",null,false,[[0,\"\",\"\",null,false,[]],[0,\"\",\"\",null,false,[]]]]]]]]","presets":[[["points"],"{\"kind\":\"list\",\"isOptional\":false,\"names\":[],\"parts\":[{\"kind\":\"record\",\"isOptional\":false,\"names\":[\"hertz\",\"strength\"],\"parts\":[{\"kind\":\"number\",\"isOptional\":false,\"names\":[],\"parts\":[],\"rowKey\":null,\"hasPassword\":false},{\"kind\":\"number\",\"isOptional\":false,\"names\":[],\"parts\":[],\"rowKey\":null,\"hasPassword\":false}],\"rowKey\":null,\"hasPassword\":false}],\"rowKey\":null,\"hasPassword\":false}",[0,"","",null,false,[]],[0,"","",null,false,[[0,"","",null,false,[[0,"","",null,false,[]],[0,"","",null,false,[]]]],[0,"","",null,false,[[0,"","",null,false,[]],[0,"","",null,false,[]]]]]]]],"changes":[[["points"],"{\"kind\":\"list\",\"isOptional\":false,\"names\":[],\"parts\":[{\"kind\":\"record\",\"isOptional\":false,\"names\":[\"hertz\",\"strength\"],\"parts\":[{\"kind\":\"number\",\"isOptional\":false,\"names\":[],\"parts\":[],\"rowKey\":null,\"hasPassword\":false},{\"kind\":\"number\",\"isOptional\":false,\"names\":[],\"parts\":[],\"rowKey\":null,\"hasPassword\":false}],\"rowKey\":null,\"hasPassword\":false}],\"rowKey\":null,\"hasPassword\":false}",[0,"","",null,false,[[0,"","",null,false,[[0,"","",null,false,[]],[0,"","",null,false,[]]]],[0,"","",null,false,[[0,"","",null,false,[]],[0,"","",null,false,[]]]]]],[0,"","",null,false,[[0,"","",null,false,[[0,"10.0","10.0",null,false,[]],[0,"2.00","2.00",null,false,[]]]],[0,"","",null,false,[[0,"90.0","90.0",null,false,[]],[0,"3.00","3.00",null,false,[]]]]]]]],"fields":{"points":[{"label":"The most that they may use meanwhile","text":"The most that they may use meanwhile\nHz\ng\nHz\ng\nAdd a point\nOr paste two columns from a spreadsheet, to replace them all."}],"points.0.hertz":[{"label":"Frequency 1","text":"10.0"}],"points.0.strength":[{"label":"Strength 1","text":"2.00"}],"points.1.hertz":[{"label":"Frequency 2","text":"90.0"}],"points.1.strength":[{"label":"Strength 2","text":"3.00"}]},"changedAt":1803891600356}
increase_for_test {"id":"old","place":"/engineers/ENGINEER/increase/TEST#increase","path":"/engineers/ENGINEER/increase/TEST","key":"ENGINEER[[[\"points\"],\"{\\\"kind\\\":\\\"list\\\",\\\"isOptional\\\":false,\\\"names\\\":[],\\\"parts\\\":[{\\\"kind\\\":\\\"record\\\",\\\"isOptional\\\":false,\\\"names\\\":[\\\"hertz\\\",\\\"strength\\\"],\\\"parts\\\":[{\\\"kind\\\":\\\"number\\\",\\\"isOptional\\\":false,\\\"names\\\":[],\\\"parts\\\":[],\\\"rowKey\\\":null,\\\"hasPassword\\\":false},{\\\"kind\\\":\\\"number\\\",\\\"isOptional\\\":false,\\\"names\\\":[],\\\"parts\\\":[],\\\"rowKey\\\":null,\\\"hasPassword\\\":false}],\\\"rowKey\\\":null,\\\"hasPassword\\\":false}],\\\"rowKey\\\":null,\\\"hasPassword\\\":false}\",[0,\"\",\"\",null,false,[]],[0,\"\",\"\",null,false,[[0,\"\",\"\",null,false,[[0,\"20.0\",\"20.0\",null,false,[]],[0,\"6.00\",\"6.00\",null,false,[]]]],[0,\"\",\"\",null,false,[[0,\"180.0\",\"180.0\",null,false,[]],[0,\"6.00\",\"6.00\",null,false,[]]]]]]],[[\"reason\"],\"{\\\"kind\\\":\\\"text\\\",\\\"isOptional\\\":false,\\\"names\\\":[],\\\"parts\\\":[],\\\"rowKey\\\":null,\\\"hasPassword\\\":false}\",[0,\"\",\"\",null,false,[]],[0,\"For Hard\",\"For Hard\",null,false,[]]]]","presets":[[["points"],"{\"kind\":\"list\",\"isOptional\":false,\"names\":[],\"parts\":[{\"kind\":\"record\",\"isOptional\":false,\"names\":[\"hertz\",\"strength\"],\"parts\":[{\"kind\":\"number\",\"isOptional\":false,\"names\":[],\"parts\":[],\"rowKey\":null,\"hasPassword\":false},{\"kind\":\"number\",\"isOptional\":false,\"names\":[],\"parts\":[],\"rowKey\":null,\"hasPassword\":false}],\"rowKey\":null,\"hasPassword\":false}],\"rowKey\":null,\"hasPassword\":false}",[0,"","",null,false,[]],[0,"","",null,false,[[0,"","",null,false,[[0,"20.0","20.0",null,false,[]],[0,"6.00","6.00",null,false,[]]]],[0,"","",null,false,[[0,"180.0","180.0",null,false,[]],[0,"6.00","6.00",null,false,[]]]]]]],[["reason"],"{\"kind\":\"text\",\"isOptional\":false,\"names\":[],\"parts\":[],\"rowKey\":null,\"hasPassword\":false}",[0,"","",null,false,[]],[0,"For Hard","For Hard",null,false,[]]]],"changes":[[["points"],"{\"kind\":\"list\",\"isOptional\":false,\"names\":[],\"parts\":[{\"kind\":\"record\",\"isOptional\":false,\"names\":[\"hertz\",\"strength\"],\"parts\":[{\"kind\":\"number\",\"isOptional\":false,\"names\":[],\"parts\":[],\"rowKey\":null,\"hasPassword\":false},{\"kind\":\"number\",\"isOptional\":false,\"names\":[],\"parts\":[],\"rowKey\":null,\"hasPassword\":false}],\"rowKey\":null,\"hasPassword\":false}],\"rowKey\":null,\"hasPassword\":false}",[0,"","",null,false,[[0,"","",null,false,[[0,"20.0","20.0",null,false,[]],[0,"6.00","6.00",null,false,[]]]],[0,"","",null,false,[[0,"180.0","180.0",null,false,[]],[0,"6.00","6.00",null,false,[]]]]]],[0,"","",null,false,[[0,"","",null,false,[[0,"10.0","10.0",null,false,[]],[0,"2.00","2.00",null,false,[]]]],[0,"","",null,false,[[0,"90.0","90.0",null,false,[]],[0,"3.00","3.00",null,false,[]]]]]]]],"fields":{"points":[{"label":"The most that they may use meanwhile","text":"The most that they may use meanwhile\nHz\ng\nHz\ng\nAdd a point\nOr paste two columns from a spreadsheet, to replace them all."}],"points.0.hertz":[{"label":"Frequency 1","text":"10.0"}],"points.0.strength":[{"label":"Strength 1","text":"2.00"}],"points.1.hertz":[{"label":"Frequency 2","text":"90.0"}],"points.1.strength":[{"label":"Strength 2","text":"3.00"}]},"changedAt":1803891600355}
first_limit {"id":"old","place":"/engineers/ENGINEER/limit#limit","path":"/engineers/ENGINEER/limit","key":"ENGINEER[[[],\"{\\\"kind\\\":\\\"record\\\",\\\"isOptional\\\":true,\\\"names\\\":[\\\"points\\\"],\\\"parts\\\":[{\\\"kind\\\":\\\"list\\\",\\\"isOptional\\\":false,\\\"names\\\":[],\\\"parts\\\":[{\\\"kind\\\":\\\"record\\\",\\\"isOptional\\\":false,\\\"names\\\":[\\\"hertz\\\",\\\"strength\\\"],\\\"parts\\\":[{\\\"kind\\\":\\\"number\\\",\\\"isOptional\\\":false,\\\"names\\\":[],\\\"parts\\\":[],\\\"rowKey\\\":null,\\\"hasPassword\\\":false},{\\\"kind\\\":\\\"number\\\",\\\"isOptional\\\":false,\\\"names\\\":[],\\\"parts\\\":[],\\\"rowKey\\\":null,\\\"hasPassword\\\":false}],\\\"rowKey\\\":null,\\\"hasPassword\\\":false}],\\\"rowKey\\\":null,\\\"hasPassword\\\":false}],\\\"rowKey\\\":null,\\\"hasPassword\\\":false}\",[5,\"\",\"\",null,false,[[0,\"\",\"\",null,false,[]]],[[0,\"\",\"\",null,false,[]]]],[5,\"\",\"\",null,false,[[0,\"\",\"\",null,false,[[0,\"\",\"\",null,false,[[0,\"\",\"\",null,false,[]],[0,\"\",\"\",null,false,[]]]],[0,\"\",\"\",null,false,[[0,\"\",\"\",null,false,[]],[0,\"\",\"\",null,false,[]]]]]]],[[0,\"\",\"\",null,false,[]]]]]]","presets":[[[],"{\"kind\":\"record\",\"isOptional\":true,\"names\":[\"points\"],\"parts\":[{\"kind\":\"list\",\"isOptional\":false,\"names\":[],\"parts\":[{\"kind\":\"record\",\"isOptional\":false,\"names\":[\"hertz\",\"strength\"],\"parts\":[{\"kind\":\"number\",\"isOptional\":false,\"names\":[],\"parts\":[],\"rowKey\":null,\"hasPassword\":false},{\"kind\":\"number\",\"isOptional\":false,\"names\":[],\"parts\":[],\"rowKey\":null,\"hasPassword\":false}],\"rowKey\":null,\"hasPassword\":false}],\"rowKey\":null,\"hasPassword\":false}],\"rowKey\":null,\"hasPassword\":false}",[5,"","",null,false,[[0,"","",null,false,[]]],[[0,"","",null,false,[]]]],[5,"","",null,false,[[0,"","",null,false,[[0,"","",null,false,[[0,"","",null,false,[]],[0,"","",null,false,[]]]],[0,"","",null,false,[[0,"","",null,false,[]],[0,"","",null,false,[]]]]]]],[[0,"","",null,false,[]]]]]],"changes":[[["points"],"{\"kind\":\"list\",\"isOptional\":false,\"names\":[],\"parts\":[{\"kind\":\"record\",\"isOptional\":false,\"names\":[\"hertz\",\"strength\"],\"parts\":[{\"kind\":\"number\",\"isOptional\":false,\"names\":[],\"parts\":[],\"rowKey\":null,\"hasPassword\":false},{\"kind\":\"number\",\"isOptional\":false,\"names\":[],\"parts\":[],\"rowKey\":null,\"hasPassword\":false}],\"rowKey\":null,\"hasPassword\":false}],\"rowKey\":null,\"hasPassword\":false}",[0,"","",null,false,[[0,"","",null,false,[[0,"","",null,false,[]],[0,"","",null,false,[]]]],[0,"","",null,false,[[0,"","",null,false,[]],[0,"","",null,false,[]]]]]],[0,"","",null,false,[[0,"","",null,false,[[0,"10.0","10.0",null,false,[]],[0,"2.00","2.00",null,false,[]]]],[0,"","",null,false,[[0,"90.0","90.0",null,false,[]],[0,"3.00","3.00",null,false,[]]]]]]]],"fields":{"points":[{"label":"The most that they may use","text":"The most that they may use\nHz\ng\nHz\ng\nAdd a point\nOr paste two columns from a spreadsheet, to replace them all."}],"points.0.hertz":[{"label":"Frequency 1","text":"10.0"}],"points.0.strength":[{"label":"Strength 1","text":"2.00"}],"points.1.hertz":[{"label":"Frequency 2","text":"90.0"}],"points.1.strength":[{"label":"Strength 2","text":"3.00"}]},"changedAt":1803891600415}
