{"id":"5f04be2b-7390-4bd4-b6cc-61e76e562e7c","place":"/debates/DEBATE#point against #3","path":"/debates/DEBATE","key":"#3[[[\"targets\"],\"{\\\"kind\\\":\\\"list\\\",\\\"isOptional\\\":false,\\\"names\\\":[],\\\"parts\\\":[{\\\"kind\\\":\\\"number\\\",\\\"isOptional\\\":false,\\\"names\\\":[],\\\"parts\\\":[],\\\"rowKey\\\":null,\\\"hasPassword\\\":false}],\\\"rowKey\\\":null,\\\"hasPassword\\\":false}\",[0,\"\",\"\",null,false,[]],[0,\"\",\"\",null,false,[[0,\"3\",\"3\",null,false,[]]]]]]","presets":[[["targets"],"{\"kind\":\"list\",\"isOptional\":false,\"names\":[],\"parts\":[{\"kind\":\"number\",\"isOptional\":false,\"names\":[],\"parts\":[],\"rowKey\":null,\"hasPassword\":false}],\"rowKey\":null,\"hasPassword\":false}",[0,"","",null,false,[]],[0,"","",null,false,[[0,"3","3",null,false,[]]]]]],"changes":[[["wording","headline"],"{\"kind\":\"text\",\"isOptional\":false,\"names\":[],\"parts\":[],\"rowKey\":null,\"hasPassword\":false}",[0,"","",null,false,[]],[0,"It isn't signed","It isn't signed",null,false,[]]],[["wording","detail"],"{\"kind\":\"text\",\"isOptional\":false,\"names\":[],\"parts\":[],\"rowKey\":null,\"hasPassword\":false}",[0,"","",null,false,[]],[0,"I rang the customer.","I rang the customer.",null,false,[]]]],"fields":{"wording.headline":[{"label":"Your point, in one line","text":"It isn't signed"}],"wording.detail":[{"label":"Reasons and evidence","text":"I rang the customer."}]},"changedAt":1803891600677}
{"id":"b985df6d-7489-4b5e-8cf5-5facd77323a7","place":"/debates/DEBATE#contest of #1","path":"/debates/DEBATE","key":"1[]","presets":[],"changes":[[[],"{\"kind\":\"text\",\"isOptional\":false,\"names\":[],\"parts\":[],\"rowKey\":null,\"hasPassword\":false}",[0,"","",null,false,[]],[0,"No way","No way",null,false,[]]]],"fields":{"":[{"label":"Your reason, in one line","text":"No way"}]},"changedAt":1803891605729}
{"id":"acd4ef9d-b686-433a-b392-22556726d936","place":"/debates/DEBATE#closing remarks","path":"/debates/DEBATE","key":"DEBATE[]","presets":[],"changes":[[[],"{\"kind\":\"text\",\"isOptional\":false,\"names\":[],\"parts\":[],\"rowKey\":null,\"hasPassword\":false}",[0,"","",null,false,[]],[0,"Please bring it.","Please bring it.",null,false,[]]]],"fields":{"":[{"label":"Closing remarks, if any","text":"Please bring it."}]},"changedAt":1803891610835}
