{"recipes": [
  {"name": "npm", "markers": ["package.json"], "generates": [
    {"folder": "node_modules", "needs": ["package.json", "package-lock.json"], "stamps": [".installed"],
     "packages": ["[!.]*", "**/node_modules/*"], "scratch": [".cache/**"]},
    {"folder": "dist", "needs": ["src/**"], "stamps": [".built"], "written_at_once": true}
  ]},
  {"name": "yarn", "markers": ["package.json"], "generates": [
    {"folder": "node_modules", "needs": ["yarn.lock"], "stamps": [".yarn-integrity"]}
  ]},
  {"name": "python", "markers": ["*.py"], "generates": [
    {"folder": "__pycache__", "needs": ["*.py"], "stamps": ["*.pyc"], "contains": ["*.pyc"],
     "source_extension": ".py"}
  ]}
]}
