{"recipes": [
  {"name": "npm", "markers": ["package.json"], "generates": [
    {"folder": "node_modules", "needs": ["package.json", "package-lock.json"], "stamps": [".installed"]},
    {"folder": "dist", "needs": ["src/**"], "stamps": [".built"]}
  ]},
  {"name": "yarn", "markers": ["package.json"], "generates": [
    {"folder": "node_modules", "needs": ["yarn.lock"], "stamps": [".yarn-integrity"]}
  ]}
]}
