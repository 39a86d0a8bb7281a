// The requests that more than one script sends.
import json { Json }
import web

pub data Category { name: Text, values: List<Text> }
data Definition is Json { categories: List<Category> }

pub data Record { id: Text, values: Map<Text, Text> }
pub data Batch is Json { subscribers: List<Record> }

pub fn put<T: Json>(api: web.Client, path: Url, body: T) {
  _ = api.request(path, web.Request { method: "PUT", body: :json(json.encode(body)) })
}

pub fn define_categories(api: web.Client, take categories: List<Category>) {
  put(api, "/categories", Definition { categories })
}
